// What the finished plates add up to.
import ./essays
import ./finding { figures, in_a_list }
import ./plate { Plate }
import ./plate_run { PlateRun }
import ./run { Match }
import ./tally { Tally, pull }

pub data PlateResult { plate: Plate, tally: Tally }

// A plate counts once its matches have been repeated and its bridge has been laid.
pub fn PlateResult.of(run: PlateRun) -> PlateResult? {
  claim (result is not none) == (run.progress().is_bridged and run.progress().submitted.size == 6)
  claim if result is some(found) {
    found.plate == run.plate and Tally.of(run.matches()) == found.tally
  }

  if not run.progress().is_bridged { return none }
  PlateResult { plate: run.plate, tally: try Tally.of(run.matches()) }
}

fn PlateResult.is_effect(self) -> Bool { @tally.verdict() != :no_claim }

// The match that's nearest to the bias, which can stand for all six.
pub fn typical_match(matches: [Match], tally: Tally) -> Match? {
  matches.min_by(made => (6 * pull(made) - tally.pulls.sum()).abs())
}

pub fn headline(measured: [PlateResult], has_kept: Bool) -> Text {
  spec fooled = measured.count(it => it.tally.verdict() != :no_claim)
  claim if fooled > 0 {
    result
      == "The surroundings fooled you on {fooled} of {measured.size.with_noun("plate", "plates")}."
  } else if measured.is_empty() and has_kept {
    result == "None of the four plates is measured yet."
  } else if measured.is_empty() {
    result == "Nothing is measured yet."
  } else {
    result == "Your matches don't show that you were fooled."
  }

  if measured.is_empty() and has_kept { return "None of the four plates is measured yet." }
  if measured.is_empty() { return "Nothing is measured yet." }
  effects = measured.count(it => it.is_effect())
  if effects == 0 { return "Your matches don't show that you were fooled." }
  "The surroundings fooled you on {effects} of {measured.size.with_noun("plate", "plates")}."
}

pub fn summary(measured: [PlateResult]) -> Text {
  spec fooled = measured.filter(it => it.tally.verdict() != :no_claim)
  spec others = measured.filter(it => it.tally.verdict() == :no_claim)
  claim if fooled.is_empty() and not others.is_empty() { result == nothing_claimed(others) }
  claim if largest_effect(fooled) is some(opening) {
    if others.is_empty() {
      result == opening
    } else {
      result == "{opening} {nothing_claimed(others)}"
    }
  }

  if measured.is_empty() {
    return "Make a plate's six matches and drag its bridge, and your results will gather here."
  }

  var sentences = List<Text>()
  effects = measured.filter(it => it.is_effect())
  if largest_effect(effects) is some(opening) { sentences.push(opening) }
  unclaimed = measured.filter(it => not it.is_effect())
  if not unclaimed.is_empty() { sentences.push(nothing_claimed(unclaimed)) }
  sentences.join(" ")
}

fn largest_effect(effects: [PlateResult]) -> Text? {
  proved require every it in effects { it.tally.verdict() != :no_claim }
  claim (result is none) == effects.is_empty()
  claim if result is some(sentence) {
    any named in effects {
      size = named.tally.pulls.sum().abs()
      as_large = effects.count(it => it.tally.pulls.sum().abs() >= size)
      (every it in effects { it.tally.pulls.sum().abs() <= size })
        and sentence == moved_you(named, effects.size > 1 and as_large == 1)
    }
  }

  largest = try effects.max_by(it => it.tally.pulls.sum().abs())
  total = largest.tally.pulls.sum().abs()
  leaders = effects.count(it => it.tally.pulls.sum().abs() >= total)
  moved_you(largest, effects.size > 1 and leaders == 1)
}

fn moved_you(largest: PlateResult, is_furthest: Bool) -> Text {
  proved require largest.tally.verdict() != :no_claim

  shown = figures(largest.tally)
  furthest = if is_furthest { " furthest:" } else { "" }
  "{essays.terms(largest.plate).culprit} moved you{furthest} {shown.bias} steps, against a scatter of {shown.scatter}."
}

fn nothing_claimed(unclaimed: [PlateResult]) -> Text {
  titles = in_a_list(unclaimed.map(it => "“{it.plate.title}”"))
  "On {titles} your bias was no larger than your scatter, so nothing is claimed there."
}
