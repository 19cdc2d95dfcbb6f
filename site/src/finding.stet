// Puts a reader's matches into words. Whether there's an effect is left to `Tally.verdict`.
import ./essays
import ./measurement { Measurement }
import ./plate { Plate }
import ./run { Match }
import ./scale { Scale }
import ./tally { Tally, mean_exceeds_scatter }

pub data Finding { headline: Text, account: Text, conclusion: Text, caveat: Text? = none }

pub fn Finding.of_plate(plate: Plate, matches: [Match]) -> Finding {
  require not matches.is_empty()
  claim if Tally.of(matches) is some(found) and found.verdict() == :no_claim {
    result.headline == "No effect to claim here."
      and claims_nothing(
        plate.scale,
        found,
        "This plate looks for {essays.terms(plate).effect}, and these six matches don't show it.",
        result.conclusion,
      )
  }

  claim if Tally.of(matches) is some(found) and found.verdict() != :no_claim {
    is_usual = found.pulls.sum() > 0
    words = essays.terms(plate)
    ending = if is_usual { "." } else { ", the unusual way." }
    direction = if is_usual { plate.scale.more() } else { plate.scale.less() }
    result.headline == "{words.culprit} moved you {figures(found).bias} steps{ending}"
      and result.conclusion.starts_with(
        "To you, the same paint looked {direction} {words.usual_place}."
      )
  }

  claim if matches.size != 6 {
    result.headline == "Yours is {miss_text(plate.scale, matches[0])}."
      and result.conclusion
        == "One match can't tell a steady bias from luck, so it shows nothing about your eye yet. The next plate can."
  }

  tally = Tally.of(matches) else return single_match(plate.scale, matches[0])
  terms = essays.terms(plate)
  moved = "{terms.culprit} moved you {figures(tally).bias} steps"
  denial = "This plate looks for {terms.effect}, and these six matches don't show it."
  (headline, conclusion) = match tally.verdict() {
    :usual_effect => ("{moved}.", usual_effect(plate))
    :reverse_effect => ("{moved}, the unusual way.", reverse_effect(plate))
    :no_claim => (Text("No effect to claim here."), no_claim(plate.scale, tally, denial))
  }

  told = account(plate.scale, terms.usual_place, terms.swapped_place, matches)
  Finding { headline, account: told, conclusion, caveat: caveat(matches) }
}

// The reader's own colors have no usual way, and no named illusion.
pub fn Finding.of_measurement(measurement: Measurement) -> Finding {
  require measurement.is_complete()
  claim if Tally.of(measurement.matches()) is some(found) and found.verdict() == :no_claim {
    result.headline == "No effect to claim here."
      and claims_nothing(
        measurement.scale(),
        found,
        "Nothing is claimed for this company.",
        result.conclusion,
      )
  }

  claim if Tally.of(measurement.matches()) is some(found) and found.verdict() != :no_claim {
    direction = if found.pulls.sum() > 0 { measurement.axis.more } else { measurement.axis.less }
    result.headline == "Your colors moved you {figures(found).bias} steps."
      and result.conclusion
        == "To you, the same paint looked {direction} {essays.study_places(measurement.scene).0}."
  }

  (scale, matches, tally) =
    (measurement.scale(), measurement.matches(), Tally.of_measurement(measurement))
  (place, swapped_place) = essays.study_places(measurement.scene)
  (headline, conclusion) = if tally.verdict() == :no_claim {
    (
      Text("No effect to claim here."),
      no_claim(scale, tally, "Nothing is claimed for this company."),
    )
  } else {
    (
      "Your colors moved you {figures(tally).bias} steps.",
      how_it_looked(scale.direction(tally.pulls.sum()), place),
    )
  }

  told = account(scale, place, swapped_place, matches)
  Finding { headline, account: told, conclusion, caveat: caveat(matches) }
}

// All that may be concluded for a reader with no effect: the reason that fits her matches, a
// denial, and not a word more.
spec fn claims_nothing(scale: Scale, tally: Tally, denial: Str, conclusion: Str) -> Bool {
  misses = tally.misses()
  if misses == [0, 0, 0, 0, 0, 0] {
    return conclusion == "You have no bias and no scatter. {denial}"
  }

  if not mean_exceeds_scatter(misses.sum(), misses) {
    return conclusion
      == "Your bias is no larger than your scatter, so it could be just shaky matching. {denial}"
  }

  way = if misses.sum() > 0 { scale.more() } else { scale.less() }
  habit = "as a habit or an unevenly lit screen would make you. {denial}"
  if (every miss in misses { miss > 0 }) or (every miss in misses { miss < 0 }) {
    return conclusion == "You went {way} whichever way round the picture was, {habit}"
  }

  conclusion == "Your bias is no larger than your scatter. You leaned {way} overall, {habit}"
}

fn caveat(matches: [Match]) -> Text? {
  count = matches.count(it => it.is_at_end)
  if count == 0 { return none }
  "The slider was at its end for {count.with_noun("match", "matches")}, so these figures are rough."
}

pub data Figures { bias: Text, scatter: Text }

// These have one decimal place, or more if that's what it takes to show which is larger.
pub fn figures(tally: Tally) -> Figures {
  (bias, scatter) = (tally.bias().abs(), tally.scatter())
  places = [1, 2, 3, 4].first_where(it => bias.to_fixed(it) != scatter.to_fixed(it)) else 1
  Figures { bias: bias.to_fixed(places), scatter: scatter.to_fixed(places) }
}

pub fn lean_text(scale: Scale, tally: Tally) -> Text {
  total = tally.misses().sum()
  if total == 0 { return "0.0" }
  "{tally.lean().abs().to_fixed(1)} {scale.direction(total)}"
}

pub fn miss_text(scale: Scale, made: Match) -> Text {
  if made.miss() == 0 { return "exactly right" }
  "{made.miss().abs().with_noun("step", "steps")} {scale.direction(made.miss())}"
}

fn single_match(scale: Scale, made: Match) -> Finding {
  Finding {
    headline: "Yours is {miss_text(scale, made)}.",
    account: if made.miss() == 0 {
      "The bridge joins your patch without a seam."
    } else {
      "The seam at the end of the bridge is the real difference. From black to white is 100 steps."
    },
    conclusion: "One match can't tell a steady bias from luck, so it shows nothing about your eye yet. The next plate can.",
  }
}

fn account(scale: Scale, place: Str, swapped_place: Str, matches: [Match]) -> Text {
  usual = matches.filter(it => not it.is_swapped).map(it => miss_text(scale, it))
  swapped = matches.filter(it => it.is_swapped).map(it => miss_text(scale, it))
  "With the reference {place}, your matches were {in_a_list(usual)}. "
    + "With it {swapped_place}, they were {in_a_list(swapped)}."
}

pub fn in_a_list(names: [Text]) -> Text {
  if names.size <= 2 { return names.join(" and ") }
  "{names[..names.size - 1].join(", ")} and {names[names.size - 1]}"
}

fn usual_effect(plate: Plate) -> Text {
  looked = how_it_looked(plate.scale.more(), essays.terms(plate).usual_place)
  "{looked} {essays.explanation(plate)}"
}

fn reverse_effect(plate: Plate) -> Text {
  looked = how_it_looked(plate.scale.less(), essays.terms(plate).usual_place)
  "{looked} That's the opposite of {essays.terms(plate).effect}. "
    + "It can come of knowing the trick, and correcting too far."
}

fn how_it_looked(direction: Str, place: Str) -> Text {
  "To you, the same paint looked {direction} {place}."
}

fn no_claim(scale: Scale, tally: Tally, denial: Str) -> Text {
  claim claims_nothing(scale, tally, denial, result)

  misses = tally.misses()
  way = scale.direction(misses.sum())
  habit = "as a habit or an unevenly lit screen would make you."
  reason: Text = if misses.all(it => it == 0) {
    "You have no bias and no scatter."
  } else if not tally.has_steady_lean() {
    "Your bias is no larger than your scatter, so it could be just shaky matching."
  } else if misses.all(it => it > 0) or misses.all(it => it < 0) {
    "You went {way} whichever way round the picture was, {habit}"
  } else {
    "Your bias is no larger than your scatter. You leaned {way} overall, {habit}"
  }

  "{reason} {denial}"
}
