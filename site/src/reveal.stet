// A plate or a measurement once its matches are in: first the bridge, and then what it showed.
import ./bridge_bench { BridgeBench }
import ./chart { Chart, extent_of }
import ./finding { Finding }
import ./setup { Setup }
import ./take_back { TakeBack }
import ./tally { Tally }

// `ending` follows the finding, and `way_out` is there until the bridge is laid.
pub view Reveal(setup: Setup, finding: Finding, ending: view(), way_out: view() = view() {}) {
  is_bridged = setup.run.progress().is_bridged

  <div class="spread">
    <BridgeBench key={setup.run.without_bridge()} setup={setup}/>
    <section class="prose lead" aria-live="polite">
      if is_bridged {
        <h2>{finding.headline}</h2>
        <p>{finding.account}</p>
      } else {
        <h2>"They look the same. Are they?"</h2>
        <p><strong>"Drag a bridge from A across to B."</strong></p>
        <p>
          "It's a strip of the reference's own paint, one flat color from end to end. "
          "If your match is true, it will join your patch without a seam."
        </p>
        if setup.run.can_take_back() {
          <TakeBack run={setup.run}/>
          <p class="aside">"Once you move the bridge, your matches stand."</p>
        }
        way_out()
      }
    </section>
    if is_bridged {
      <section class="prose rest">
        if Tally.of(setup.run.matches()) is some(tally) {
          <Chart tally={tally} scale={setup.scale} extent={extent_of([tally])}/>
          <p class="aside">
            "Bias is your average miss in the direction of the push. Scatter is how much your "
            "repeats of the same picture disagree. It's an effect only if the bar clears the band. "
            "Lean is your average miss to one side."
          </p>
        }
        <p>{finding.conclusion}</p>
        if finding.caveat is some(caveat) { <p class="aside caveat">{caveat}</p> }
        ending()
      </section>
    }
  </div>
}
