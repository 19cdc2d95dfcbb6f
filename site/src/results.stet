// Every plate's result, side by side, and then each kept measurement's.
import colors { Color }
import ./advice { Advice }
import ./chart { Chart, extent_of }
import ./finding { Finding }
import ./match_log { MatchLog }
import ./picture { Picture }
import ./plate_run { PlateRun }
import ./portfolio { Kept }
import ./report { PlateResult }
import ./screen
import ./session
import ./setup { Setup }
import ./tally { Tally }

pub view Results() {
  live measured = session.notebook.runs.filter_map(run => PlateResult.of(run))

  kept = session.portfolio.kept
  extent = extent_of(@measured.map(it => it.tally) + kept.map(it => Tally.of_measurement(it.run)))

  <div class="results">
    <header class="prose summary">
      <h2>{report.headline(@measured, not kept.is_empty())}</h2>
      <p>{report.summary(@measured)}</p>
    </header>
    <div class="plates">
      for run in session.notebook.runs if run.plate.match_count > 1 key run.plate.name {
        <article id="result-{run.plate.name}">
          <h3>{run.plate.title}</h3>
          if PlateResult.of(run) is some(found) {
            <Finished run={run} tally={found.tally} extent={extent}/>
          } else {
            <Unfinished run={run}/>
          }
        </article>
      }
      for it in kept { <KeptCard kept={it} extent={extent}/> }
    </div>
    <MatchLog runs={session.notebook.runs} kept={kept}/>
    <Method/>
    <div class="onward">
      <button class="primary" on.click={screen.go(:studio)}>"Next: Studio"</button>
      <button on.click={if await session.start_over() { screen.go(:plate(:first_look)) }}>
        "Start over"
      </button>
    </div>
  </div>
}

view Finished(run: PlateRun, tally: Tally, extent: Int) {
  <TypicalMatch setup={Setup.of_plate(run)} tally={tally}/>
  <Chart tally={tally} scale={run.plate.scale} extent={extent}/>
  <Verdict finding={Finding.of_plate(run.plate, run.matches())}/>
}

view KeptCard(kept: Kept, extent: Int) {
  measurement = kept.run
  (setup, tally) = (Setup.of_measurement(measurement), Tally.of_measurement(measurement))
  advised = Advice.of(measurement.paint, measurement.axis, tally)

  <article id="study-{kept.number}">
    <header><h3>{kept.title()}</h3><p class="aside">{measurement.axis.title}</p></header>
    if advised is :change_to(color) {
      <Pair setup={setup} right={color} caption="Your paint, and the color to use."/>
    } else {
      <TypicalMatch setup={setup} tally={tally}/>
    }
    <Chart tally={tally} scale={setup.scale} extent={extent}/>
    <Verdict finding={Finding.of_measurement(measurement)}/>
    <p class="advice">{advised.sentence(measurement.paint, measurement.scene)}</p>
    <div>
      <button aria-label="Remove {kept.title()}" on.click={session.remove_kept(kept)}>
        "Remove"
      </button>
    </div>
  </article>
}

view TypicalMatch(setup: Setup, tally: Tally) {
  made = report.typical_match(setup.run.matches(), tally) else return

  <Pair
    setup={setup}
    right={setup.scale.color(made.chosen)}
    is_swapped={made.is_swapped}
    caption="You said that these two looked the same."
  />
}

// The reference and another paint, in their company and then side by side.
view Pair(setup: Setup, right: Color, caption: Str, is_swapped: Bool = false) {
  <Picture scene={setup.scene} is_swapped={is_swapped} left={setup.reference} right={right}/>
  <div>
    <svg class="pair" role="img" aria-label="The two paints, side by side">
      <rect width="50%" height="100%" fill="{setup.reference}"/>
      <rect x="50%" width="50%" height="100%" fill="{right}"/>
    </svg>
    <p class="aside">{caption}</p>
  </div>
}

view Verdict(finding: Finding) {
  <p class="verdict">{finding.headline}</p>
  if finding.caveat is some(caveat) { <p class="aside">{caveat}</p> }
}

view Unfinished(run: PlateRun) {
  <div class="blank">
    <p>
      if run.is_complete() {
        "Waiting for its bridge"
      } else {
        "{run.progress().submitted.size} of {run.plate.match_count} matches made"
      }
    </p>
    <button on.click={screen.go(:plate(run.plate))}>"Go to {run.plate.title}"</button>
  </div>
}

view Method() {
  <section>
    <h3>"How it's measured"</h3>
    <dl class="method">
      <Term name="A step">
        "One unit of CIELAB, in lightness, from blue to yellow or from green to red. That's near "
        "the smallest difference that you can see across an edge, on a standard sRGB screen."
      </Term>
      <Term name="Bias">
        "The mean of your six misses, with the swapped three turned round. A push from the "
        "surroundings adds up that way, and a habit of going too light or too dark cancels."
      </Term>
      <Term name="Lean">
        "The mean of your six misses, with none turned round. It's how far a habit or an unevenly "
        "lit screen takes you to one side. A steady lean changes neither your bias nor your scatter."
      </Term>
      <Term name="Scatter">
        "How much your repeats of the same picture disagree. Take each miss's distance from the "
        "mean of its own arrangement's three, add up the six squares, divide by 4, and take the "
        "square root."
      </Term>
      <Term name="An effect">
        "A bias that's larger than its scatter. Six matches are few: pure chance passes this test "
        "about one time in 14 on a plate, so about one guesser in four passes somewhere. A real "
        "effect can fail it too. If in doubt, try again."
      </Term>
    </dl>
  </section>
}

view Term(name: Str, children: view()) {
  <div><dt>{name}</dt><dd>children()</dd></div>
}
