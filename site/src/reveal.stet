// A plate once its matches are in: first the bridge, and then what it showed.
import ./bridge_handle { BridgeHandle }
import ./chart { Chart, extent_of }
import ./finding { Finding }
import ./patch_labels { PatchLabels }
import ./picture { Picture }
import ./run { Run }
import ./scene { scene_for }
import ./session
import ./tally { Tally }

// `children` is the way on to the next screen.
pub view Reveal(run: Run, children: view()) {
  finding = Finding.of(run.plate, run.matches())

  <div class="spread">
    <Bench run={run}/>
    <section class="prose lead" aria-live="polite">
      if run.is_bridged {
        <h2>{finding.headline}</h2>
        <p>{finding.account}</p>
      } else {
        <h2>"They look the same. Are they?"</h2>
        <p><strong>"Drag a bridge from A across to B."</strong></p>
        <p>
          "It's a strip of the reference's own paint, one flat color from end to end. "
          "If your match is true, it will join your patch without a seam."
        </p>
      }
    </section>
    if run.is_bridged {
      <section class="prose rest">
        if Tally.of(run.matches()) is some(tally) {
          <Chart tally={tally} scale={run.plate.scale} extent={extent_of([tally])}/>
          <p class="aside">
            "Bias is your average miss in the direction of the push. Scatter is how much your "
            "repeats of the same picture disagree. It's an effect only if the bar clears the band. "
            "Lean is your average miss to one side."
          </p>
        }
        <p>{finding.conclusion}</p>
        if finding.caveat is some(caveat) { <p class="aside caveat">{caveat}</p> }
        <div class="onward">
          children()
          <button class="ghost" on.click={session.try_again(run)}>"Try again"</button>
        </div>
      </section>
    }
  </div>
}

view Bench(run: Run) {
  // The last match comes first, since it's the one that the reader was just looking at.
  var shown = run.plate.match_count - 1
  var reach = if run.is_bridged { 100 } else { 0 }
  var fade = 0
  var shows_true_match = false

  fn pull_bridge(to: Int) {
    @reach = to
    has_landed = to >= scene_for(run.plate).layout.joining_reach
    if has_landed and not run.is_bridged { session.lay_bridge(run.plate) }
  }

  made = run.matches().get(@shown) else return
  (scene, left) = (scene_for(run.plate), run.reference_color())
  right = if @shows_true_match { left } else { run.plate.scale.color(made.chosen) }

  <div class="bench">
    <div>
      <BridgeHandle layout={scene.layout} reach={@reach} on.pull={pull_bridge(value)}>
        <Picture
          scene={scene}
          is_swapped={made.is_swapped}
          left={left}
          right={right}
          reach={@reach}
          fade={@fade}
        />
      </BridgeHandle>
      <PatchLabels
        layout={scene.layout}
        paints={if run.is_bridged { (left, right) } else { none }}
        right_name={if @shows_true_match { "The true match" } else { "Yours" }}
      />
    </div>
    if run.is_bridged {
      <div class="controls tools">
        if run.plate.match_count > 1 {
          <MatchPicker count={run.plate.match_count} shown={edit @shown}/>
        }
        <label class="fader">
          "Fade the surroundings" <input type="range" min="0" max="100" value={edit @fade}/>
        </label>
        <label>
          <input type="checkbox" role="switch" checked={edit @shows_true_match}/>
          "Show the true match"
        </label>
      </div>
    }
  </div>
}

view MatchPicker(count: Int, edit shown: Int) {
  <div class="picker">
    "Match"
    <div class="segmented">
      for index in 0..count {
        <button
          aria-label="Show match {index + 1}"
          aria-pressed={index == @shown}
          on.click={@shown = index}
        >
          "{index + 1}"
        </button>
      }
    </div>
  </div>
}
