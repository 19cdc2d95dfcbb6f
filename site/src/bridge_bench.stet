// The picture of a run whose matches are all in, with its bridge and the tools that come with a
// finding. This is the view that keeps the answer hidden, and `Showing.of` says how.
import ./bridge_handle { BridgeHandle }
import ./patch_labels { PatchLabels }
import ./picture { Picture }
import ./progress { BridgeState }
import ./session
import ./setup { Setup }

// The knob has the focus straight after the last match, so a stray arrow key moves it. Up to this
// many percent, that doesn't draw the bridge out.
const nudge = 5

data Tools { match_index: Int, fade: Int = 0, shows_true_match: Bool = false }

// With the tools off, the picture is the last match, just as the reader left it.
fn Tools.off(setup: Setup) -> Tools { Tools { match_index: setup.match_count - 1 } }

// `knob` is where the knob is and `reach` how much of the bridge is painted, both in percent.
// `tools` is none while there are no tools, and then the patches' values aren't shown either.
data Showing { knob: Int, reach: Int, tools: Tools? }

// The saved state of the bridge decides, whatever this tab has pulled or set. The two can disagree
// if this tab couldn't save its bridge, and another tab's save has since made it unseen again.
fn Showing.of(bridge: BridgeState, pulled_to: Int, tools: Tools) -> Showing {
  match bridge {
    :unseen if pulled_to <= nudge => Showing { knob: pulled_to, reach: 0, tools: none }
    :unseen => Showing { knob: 0, reach: 0, tools: none }
    :drawn_out => Showing { knob: pulled_to, reach: pulled_to, tools: none }
    :laid => Showing { knob: pulled_to, reach: pulled_to, tools }
  }
}

pub view BridgeBench(setup: Setup) {
  live bridge = setup.run.progress().bridge_state()
  live matches = setup.run.matches()
  var pulled_to = if @bridge == :laid { 100 } else { 0 }
  var tools = Tools.off(setup)

  fn pull(to: Int) {
    @pulled_to = to
    if @bridge == :laid { return }

    // A bridge that's laid again starts with its tools off.
    @tools = Tools.off(setup)
    if to >= setup.scene.layout.joining_reach {
      session.lay_bridge(setup.run)
    } else if to > nudge and @bridge == :unseen {
      session.draw_out_bridge(setup.run)
    }
  }

  showing = Showing.of(@bridge, @pulled_to, @tools)
  Tools { match_index, fade, shows_true_match } = (showing.tools else Tools.off(setup))
  made = @matches.get(match_index) else return
  (scene, left) = (setup.scene, setup.reference)
  right = if shows_true_match { left } else { setup.scale.color(made.chosen) }

  <div class="bench">
    <div>
      <BridgeHandle
        layout={scene.layout}
        reach={showing.knob}
        is_laid={@bridge == :laid}
        on.pull={pull(value)}
      >
        <Picture
          scene={scene}
          is_swapped={made.is_swapped}
          left={left}
          right={right}
          reach={showing.reach}
          fade={fade}
        />
      </BridgeHandle>
      <PatchLabels
        layout={scene.layout}
        paints={if showing.tools is not none { (left, right) } else { none }}
        right_name={if shows_true_match { "The true match" } else { "Yours" }}
      />
    </div>
    if showing.tools is not none {
      <ToolControls match_count={setup.match_count} tools={edit @tools}/>
    }
  </div>
}

view ToolControls(match_count: Int, edit tools: Tools) {
  <div class="controls tools">
    if match_count > 1 {
      <MatchPicker count={match_count} shown={edit @tools.match_index}/>
    }
    <label class="fader">
      "Fade the surroundings" <input type="range" min="0" max="100" value={edit @tools.fade}/>
    </label>
    <label>
      <input type="checkbox" role="switch" checked={edit @tools.shows_true_match}/>
      "Show the true match"
    </label>
  </div>
}

view MatchPicker(count: Int, edit shown: Int) {
  <div class="picker">
    "Match"
    <div class="segmented">
      for index in 0..count {
        <button
          aria-label="Show match {index + 1}"
          aria-pressed={index == @shown}
          on.click={@shown = index}
        >
          "{index + 1}"
        </button>
      }
    </div>
  </div>
}
