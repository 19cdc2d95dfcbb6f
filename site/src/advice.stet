// What a measurement tells the reader to do about her paint.
import colors { Color }
import ./axis { Axis }
import ./essays
import ./scene { Scene }
import ./tally {
  Tally, a_habit_changes_only_the_lean, an_effect_is_at_least_half_a_step, mean_exceeds_scatter,
}

pub type Advice = keep_paint | change_to(Color) | out_of_reach

pub fn Advice.of(paint: Color, axis: Axis, tally: Tally) -> Advice {
  claim (result != :keep_paint) == mean_exceeds_scatter(tally.pulls.sum(), tally.misses())
  claim if result != :keep_paint {
    (space, bias) = (axis.room(paint), rounded_bias(tally))
    if -space.less <= bias <= space.more {
      result == :change_to(axis.color(paint, bias))
    } else {
      result == :out_of_reach
    }
  }

  if tally.verdict() == :no_claim { return :keep_paint }
  (room, steps) = (axis.room(paint), rounded_bias(tally))
  if -room.less <= steps <= room.more {
    :change_to(axis.color(paint, steps))
  } else {
    :out_of_reach
  }
}

fn rounded_bias(tally: Tally) -> Int {
  // It's the nearest whole step, and a half goes away from zero.
  spec sixths = tally.pulls.sum()
  claim (6 * result - sixths).abs() <= 3
  claim if (6 * result - sixths).abs() == 3 { (6 * result).abs() > sixths.abs() }

  // She's never told to change her paint by no steps at all.
  claim if tally.verdict() != :no_claim { result != 0 }

  total = tally.pulls.sum()
  proof an_effect_is_at_least_half_a_step(tally)
  if total < 0 { (total - 3) / 6 } else { (total + 3) / 6 }
}

pub fn Advice.sentence(self, paint: Color, scene: Scene) -> Text {
  (here, there) = essays.study_places(scene)
  match self {
    :keep_paint => "These matches give no reason to change your paint."
    :change_to(color) => "To look like {paint} {here}, use {color} {there}."
    :out_of_reach => "No color on this screen goes far enough."
  }
}

// A lean adds the same amount to all six misses.
pub proof fn a_lean_never_changes_the_advice(
  paint: Color,
  axis: Axis,
  tally: Tally,
  shifted: Tally,
  amount: Int,
) {
  require every i in 0..6 { shifted.misses()[i] == tally.misses()[i] + amount }
  claim Advice.of(paint, axis, shifted) == Advice.of(paint, axis, tally)

  a_habit_changes_only_the_lean(tally, shifted, amount)
}
