// The verdict as a picture. There's an effect if the bias's bar gets out of the scatter's band.
import ./finding { figures, lean_text }
import ./run { is_swapped }
import ./scale { Scale }
import ./tally { Tally }

// How many steps an axis needs on each side of zero to hold all of these, as a multiple of ten.
pub fn extent_of(tallies: [Tally]) -> Int {
  var extent = 10
  for tally in tallies {
    while tally.scatter() >= F64(extent) or tally.pulls.any(pull => pull.abs() >= extent) {
      extent += 10
    }
  }

  extent
}

fn percent_across(steps: F64, extent: Int) -> F64 {
  (50.0 + 50.0 * steps / F64(extent)).round_to(1)
}

// The reader's own colors have no usual way.
fn ends(scale: Scale) -> (Text, Text) {
  if scale is :through(_, axis) {
    (axis.less, axis.more)
  } else {
    ("the other way", "the usual way")
  }
}

pub view Chart(tally: Tally, scale: Scale, extent: Int) {
  shown = figures(tally)
  lean = lean_text(scale, tally)
  band_edge = percent_across(-tally.scatter(), extent)
  bias_end = percent_across(tally.bias(), extent)
  (left_end, right_end) = ends(scale)

  <figure class="chart">
    <svg
      role="img"
      aria-label="Six matches, with a bias of {shown.bias} steps, a scatter of {shown.scatter} and a lean of {lean}"
    >
      <rect
        class="band"
        x="{band_edge}%"
        width="{(100.0 - 2.0 * band_edge).round_to(1)}%"
        height="84"
      />
      <line class="axis" x1="0" x2="100%" y1="84" y2="84"/>
      <line class="axis" x1="50%" x2="50%" y1="0" y2="88"/>
      for index, pull in tally.pulls key index {
        <circle
          class="dot"
          class.swapped={is_swapped(index)}
          cx="{percent_across(F64(pull), extent)}%"
          cy={8 + 10 * index}
          r="4"
        />
      }
      <line class="bias" x1="50%" x2="{bias_end}%" y1="73" y2="73"/>
    </svg>
    <div class="ticks" aria-hidden="true">
      <span>"{extent} steps {left_end}"</span>
      <span>"true"</span>
      <span>"{extent} steps {right_end}"</span>
    </div>
    <figcaption>
      <div>
        <span class="bias-key">"Bias " <b>{shown.bias}</b></span>
        <span class="band-key">"Scatter " <b>{shown.scatter}</b></span>
        <span class="lean">"Lean " <b>{lean}</b></span>
      </div>
      <div>
        <span class="dot-key">"Match"</span>
        // Where the ends name directions, a swapped miss that was darker is drawn toward "lighter".
        <span class="dot-key swapped">
          "Swapped" if scale is :through(_, _) { ", turned round" }
        </span>
      </div>
    </figcaption>
  </figure>
}
