// Puts a reader's matches into words. Whether there's an effect is left to `Tally.verdict`.
import ./essays
import ./plate { Plate }
import ./run { Match }
import ./scale { Scale }
import ./tally { Tally, mean_exceeds_scatter }

pub data Finding { headline: Text, account: Text, conclusion: Text, caveat: Text? = none }

pub fn Finding.of(plate: Plate, matches: [Match]) -> Finding {
  require not matches.is_empty()
  claim if Tally.of(matches) is some(found) and found.verdict() == :no_claim {
    result.headline == "No effect to claim here."
      and claims_nothing(plate, found, result.conclusion)
  }

  claim if Tally.of(matches) is some(found) and found.verdict() != :no_claim {
    is_usual = found.pulls.sum() > 0
    words = essays.terms(plate)
    ending = if is_usual { "." } else { ", the unusual way." }
    direction = if is_usual { plate.scale.more() } else { plate.scale.less() }
    result.headline == "{words.culprit} moved you {figures(found).bias} steps{ending}"
      and result.conclusion.starts_with(
        "To you, the same paint looked {direction} {words.usual_place}."
      )
  }

  claim if matches.size != 6 {
    result.headline == "Yours is {miss_text(plate.scale, matches[0])}."
      and result.conclusion
        == "One match can't tell a steady bias from luck, so it shows nothing about your eye yet. The next plate can."
  }

  tally = Tally.of(matches) else return single_match(plate.scale, matches[0])
  culprit = essays.terms(plate).culprit
  moved = "{culprit} moved you {figures(tally).bias} steps"
  (headline, conclusion) = match tally.verdict() {
    :usual_effect => ("{moved}.", usual_effect(plate))
    :reverse_effect => ("{moved}, the unusual way.", reverse_effect(plate))
    :no_claim => (Text("No effect to claim here."), no_claim(plate, tally))
  }

  Finding { headline, account: account(plate, matches), conclusion, caveat: caveat(matches) }
}

// All that may be concluded for a reader with no effect: the reason that fits her matches, a
// denial, and not a word more.
spec fn claims_nothing(plate: Plate, tally: Tally, conclusion: Str) -> Bool {
  denial = "This plate looks for {essays.terms(plate).effect}, and these six matches don't show it."
  misses = tally.misses()
  if misses == [0, 0, 0, 0, 0, 0] {
    return conclusion == "You have no bias and no scatter. {denial}"
  }

  if not mean_exceeds_scatter(misses.sum(), misses) {
    return conclusion
      == "Your bias is no larger than your scatter, so it could be just shaky matching. {denial}"
  }

  way = if misses.sum() > 0 { plate.scale.more() } else { plate.scale.less() }
  habit = "as a habit or an unevenly lit screen would make you. {denial}"
  if (every miss in misses { miss > 0 }) or (every miss in misses { miss < 0 }) {
    return conclusion == "You went {way} whichever way round the picture was, {habit}"
  }

  conclusion == "Your bias is no larger than your scatter. You leaned {way} overall, {habit}"
}

fn caveat(matches: [Match]) -> Text? {
  count = matches.count(it => it.is_at_end)
  if count == 0 { return none }
  "The slider was at its end for {count.with_noun("match", "matches")}, so these figures are rough."
}

pub data Figures { bias: Text, scatter: Text }

// These have one decimal place, or more if that's what it takes to show which is larger.
pub fn figures(tally: Tally) -> Figures {
  (bias, scatter) = (tally.bias().abs(), tally.scatter())
  places = [1, 2, 3, 4].first_where(it => bias.to_fixed(it) != scatter.to_fixed(it)) else 1
  Figures { bias: bias.to_fixed(places), scatter: scatter.to_fixed(places) }
}

pub fn lean_text(scale: Scale, tally: Tally) -> Text {
  total = tally.misses().sum()
  if total == 0 { return "0.0" }
  "{tally.lean().abs().to_fixed(1)} {scale.direction(total)}"
}

pub fn miss_text(scale: Scale, made: Match) -> Text {
  if made.miss() == 0 { return "exactly right" }
  "{made.miss().abs().with_noun("step", "steps")} {scale.direction(made.miss())}"
}

fn single_match(scale: Scale, made: Match) -> Finding {
  Finding {
    headline: "Yours is {miss_text(scale, made)}.",
    account: if made.miss() == 0 {
      "The bridge joins your patch without a seam."
    } else {
      "The seam at the end of the bridge is the real difference. From black to white is 100 steps."
    },
    conclusion: "One match can't tell a steady bias from luck, so it shows nothing about your eye yet. The next plate can.",
  }
}

fn account(plate: Plate, matches: [Match]) -> Text {
  terms = essays.terms(plate)
  usual = matches.filter(it => not it.is_swapped).map(it => miss_text(plate.scale, it))
  swapped = matches.filter(it => it.is_swapped).map(it => miss_text(plate.scale, it))
  "With the reference {terms.usual_place}, your matches were {in_a_list(usual)}. "
    + "With it {terms.swapped_place}, they were {in_a_list(swapped)}."
}

pub fn in_a_list(names: [Text]) -> Text {
  if names.size <= 2 { return names.join(" and ") }
  "{names[..names.size - 1].join(", ")} and {names[names.size - 1]}"
}

fn usual_effect(plate: Plate) -> Text {
  "{how_it_looked(plate, plate.scale.more())} {essays.explanation(plate)}"
}

fn reverse_effect(plate: Plate) -> Text {
  "{how_it_looked(plate, plate.scale.less())} That's the opposite of {essays.terms(plate).effect}. "
    + "It can come of knowing the trick, and correcting too far."
}

fn how_it_looked(plate: Plate, direction: Str) -> Text {
  "To you, the same paint looked {direction} {essays.terms(plate).usual_place}."
}

fn no_claim(plate: Plate, tally: Tally) -> Text {
  claim claims_nothing(plate, tally, result)

  misses = tally.misses()
  way = plate.scale.direction(misses.sum())
  habit = "as a habit or an unevenly lit screen would make you."
  reason: Text = if misses.all(it => it == 0) {
    "You have no bias and no scatter."
  } else if not tally.has_steady_lean() {
    "Your bias is no larger than your scatter, so it could be just shaky matching."
  } else if misses.all(it => it > 0) or misses.all(it => it < 0) {
    "You went {way} whichever way round the picture was, {habit}"
  } else {
    "Your bias is no larger than your scatter. You leaned {way} overall, {habit}"
  }

  "{reason} This plate looks for {essays.terms(plate).effect}, and these six matches don't show it."
}
