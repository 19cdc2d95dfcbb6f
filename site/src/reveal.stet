// A plate or a measurement once its matches are in: first the bridge, and then what it showed.
import ./bridge_handle { BridgeHandle }
import ./chart { Chart, extent_of }
import ./finding { Finding }
import ./patch_labels { PatchLabels }
import ./picture { Picture }
import ./run { Match }
import ./session
import ./setup { Setup }
import ./take_back { TakeBack }
import ./tally { Tally }

// The knob has the focus straight after the last match, so a stray arrow key moves it. Up to this
// reach, that doesn't draw the bridge out.
const nudge = 5

// `ending` follows the finding, and `way_out` is there until the bridge is laid.
pub view Reveal(setup: Setup, finding: Finding, ending: view(), way_out: view() = view() {}) {
  (run, matches) = (setup.run, setup.run.matches())
  (is_bridged, can_take_back) = (run.progress().is_bridged, run.can_take_back())

  <div class="spread">
    <Bench
      key={run.without_bridge()}
      setup={setup}
      matches={matches}
      is_bridged={is_bridged}
      can_take_back={can_take_back}
    />
    <section class="prose lead" aria-live="polite">
      if is_bridged {
        <h2>{finding.headline}</h2>
        <p>{finding.account}</p>
      } else {
        <h2>"They look the same. Are they?"</h2>
        <p><strong>"Drag a bridge from A across to B."</strong></p>
        <p>
          "It's a strip of the reference's own paint, one flat color from end to end. "
          "If your match is true, it will join your patch without a seam."
        </p>
        if can_take_back {
          <TakeBack run={run}/>
          <p class="aside">"Once you move the bridge, your matches stand."</p>
        }
        way_out()
      }
    </section>
    if is_bridged {
      <section class="prose rest">
        if Tally.of(matches) is some(tally) {
          <Chart tally={tally} scale={setup.scale} extent={extent_of([tally])}/>
          <p class="aside">
            "Bias is your average miss in the direction of the push. Scatter is how much your "
            "repeats of the same picture disagree. It's an effect only if the bar clears the band. "
            "Lean is your average miss to one side."
          </p>
        }
        <p>{finding.conclusion}</p>
        if finding.caveat is some(caveat) { <p class="aside caveat">{caveat}</p> }
        ending()
      </section>
    }
  </div>
}

// How the reader has set the tools that come with a finding.
data Tools { shown: Int, fade: Int = 0, shows_true_match: Bool = false }

view Bench(setup: Setup, matches: [Match], is_bridged: Bool, can_take_back: Bool) {
  // The last match comes first, since it's the one that the reader was just looking at.
  live untouched = Tools { shown: setup.match_count - 1 }
  var tools = @untouched
  var reach = if is_bridged { 100 } else { 0 }

  // If this tab couldn't save its bridge, another tab's save can seal the same attempt again.
  live in_effect = if is_bridged { @tools } else { @untouched }
  live knob = if can_take_back and @reach > nudge { 0 } else { @reach }

  fn pull_bridge(to: Int) {
    @reach = to
    @tools = @in_effect  // A bridge that's laid again starts with its tools off.
    has_landed = to >= setup.scene.layout.joining_reach
    if has_landed and not is_bridged {
      session.lay_bridge(setup.run)
    } else if to > nudge and can_take_back {
      session.draw_out_bridge(setup.run)
    }
  }

  made = matches.get(@in_effect.shown) else return
  (scene, left) = (setup.scene, setup.reference)
  right = if @in_effect.shows_true_match { left } else { setup.scale.color(made.chosen) }

  <div class="bench">
    <div>
      <BridgeHandle
        layout={scene.layout}
        reach={@knob}
        is_laid={is_bridged}
        on.pull={pull_bridge(value)}
      >
        <Picture
          scene={scene}
          is_swapped={made.is_swapped}
          left={left}
          right={right}
          reach={if can_take_back { 0 } else { @reach }}
          fade={@in_effect.fade}
        />
      </BridgeHandle>
      <PatchLabels
        layout={scene.layout}
        paints={if is_bridged { (left, right) } else { none }}
        right_name={if @in_effect.shows_true_match { "The true match" } else { "Yours" }}
      />
    </div>
    if is_bridged {
      <div class="controls tools">
        if setup.match_count > 1 {
          <MatchPicker count={setup.match_count} shown={edit @tools.shown}/>
        }
        <label class="fader">
          "Fade the surroundings" <input type="range" min="0" max="100" value={edit @tools.fade}/>
        </label>
        <label>
          <input type="checkbox" role="switch" checked={edit @tools.shows_true_match}/>
          "Show the true match"
        </label>
      </div>
    }
  </div>
}

view MatchPicker(count: Int, edit shown: Int) {
  <div class="picker">
    "Match"
    <div class="segmented">
      for index in 0..count {
        <button
          aria-label="Show match {index + 1}"
          aria-pressed={index == @shown}
          on.click={@shown = index}
        >
          "{index + 1}"
        </button>
      }
    </div>
  </div>
}
