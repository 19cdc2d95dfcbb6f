// What the finished plates add up to.
import ./essays
import ./finding { figures }
import ./run { Match, Run }
import ./plate { Plate }
import ./tally { Tally, pull }

pub data Measurement { plate: Plate, tally: Tally }

// A plate counts once its matches have been repeated and its bridge has been laid.
pub fn measurement(run: Run) -> Measurement? {
  claim (result is not none) == (run.is_bridged and run.submitted.size == 4)

  if not run.is_bridged { return none }
  Measurement { plate: run.plate, tally: try Tally.of(run.matches()) }
}

fn Measurement.is_effect(self) -> Bool { @tally.verdict() != :no_claim }

// The match that's nearest to the bias, which can stand for all four.
pub fn typical_match(matches: [Match], tally: Tally) -> Match? {
  matches.min_by(made => (4 * pull(made) - tally.pulls().sum()).abs())
}

pub fn headline(measured: [Measurement]) -> Text {
  if measured.is_empty() { return "Nothing is measured yet." }
  effects = measured.count(it => it.is_effect())
  if effects == 0 { return "Your matches don't show that you were fooled." }
  "The surroundings fooled you on {effects} of {measured.size.with_noun("plate", "plates")}."
}

pub fn summary(measured: [Measurement]) -> Text {
  if measured.is_empty() {
    return "Make a plate's four matches and drag its bridge, and your results will gather here."
  }

  var sentences = List<Text>()
  effects = measured.filter(it => it.is_effect())
  if effects.max_by(it => it.tally.pulls().sum().abs()) is some(largest) {
    shown = figures(largest.tally)
    furthest = if effects.size > 1 { " furthest:" } else { "" }
    sentences.push(
      "{essays.terms(largest.plate).culprit} moved you{furthest} {shown.bias} steps, against a scatter of {shown.scatter}."
    )
  }

  unclaimed = measured.filter(it => not it.is_effect()).map(it => "“{it.plate.title}”")
  if not unclaimed.is_empty() {
    sentences.push(
      "On {in_a_list(unclaimed)} your bias was no larger than your scatter, so nothing is claimed there."
    )
  }

  sentences.join(" ")
}

fn in_a_list(names: [Text]) -> Text {
  if names.size <= 2 { return names.join(" and ") }
  "{names[..names.size - 1].join(", ")} and {names[names.size - 1]}"
}
