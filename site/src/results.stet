// Every plate's result, side by side.
import ./chart { Chart, extent_of }
import ./finding { Finding }
import ./match_log { MatchLog }
import ./picture { Picture }
import ./report
import ./run { Run }
import ./scene { scene_for }
import ./screen
import ./session
import ./tally { Tally }

pub view Results() {
  live measured = session.notebook.runs.filter_map(run => report.measurement(run))

  extent = extent_of(@measured.map(it => it.tally))

  <div class="results">
    <header class="prose summary">
      <h2>{report.headline(@measured)}</h2>
      <p>{report.summary(@measured)}</p>
    </header>
    <div class="plates">
      for run in session.notebook.runs if run.plate.match_count > 1 key run.plate.name {
        <article id="result-{run.plate.name}">
          <h3>{run.plate.title}</h3>
          if report.measurement(run) is some(found) {
            <Finished run={run} tally={found.tally} extent={extent}/>
          } else {
            <Unfinished run={run}/>
          }
        </article>
      }
    </div>
    <MatchLog runs={session.notebook.runs}/>
    <Method/>
    <div class="onward">
      <button class="primary" on.click={screen.go(:studio)}>"Next: Studio"</button>
      <button on.click={if await session.start_over() { screen.go(:plate(:first_look)) }}>
        "Start over"
      </button>
    </div>
  </div>
}

view Finished(run: Run, tally: Tally, extent: Int) {
  made = report.typical_match(run.matches(), tally) else return
  (left, right) = (run.reference_color(), run.plate.scale.color(made.chosen))
  finding = Finding.of(run.plate, run.matches())

  <Picture scene={scene_for(run.plate)} is_swapped={made.is_swapped} left={left} right={right}/>
  <div>
    <svg class="pair" role="img" aria-label="The two paints, side by side">
      <rect width="50%" height="100%" fill="{left}"/>
      <rect x="50%" width="50%" height="100%" fill="{right}"/>
    </svg>
    <p class="aside">"You said that these two looked the same."</p>
  </div>
  <Chart tally={tally} scale={run.plate.scale} extent={extent}/>
  <p class="verdict">{finding.headline}</p>
  if finding.caveat is some(caveat) { <p class="aside">{caveat}</p> }
}

view Unfinished(run: Run) {
  <div class="blank">
    <p>
      if run.is_complete() {
        "Waiting for its bridge"
      } else {
        "{run.submitted.size} of {run.plate.match_count} matches made"
      }
    </p>
    <button on.click={screen.go(:plate(run.plate))}>"Go to {run.plate.title}"</button>
  </div>
}

view Method() {
  <section>
    <h3>"How it's measured"</h3>
    <dl class="method">
      <Term name="A step">
        "One unit of CIELAB, in lightness or from blue to yellow. That's near the smallest "
        "difference that you can see across an edge, on a standard sRGB screen."
      </Term>
      <Term name="Bias">
        "The mean of your six misses, with the swapped three turned round. A push from the "
        "surroundings adds up that way, and a habit of going too light or too dark cancels."
      </Term>
      <Term name="Lean">
        "The mean of your six misses, with none turned round. It's how far a habit or an unevenly "
        "lit screen takes you to one side. A steady lean changes neither your bias nor your scatter."
      </Term>
      <Term name="Scatter">
        "How much your repeats of the same picture disagree. Take each miss's distance from the "
        "mean of its own arrangement's three, add up the six squares, divide by 4, and take the "
        "square root."
      </Term>
      <Term name="An effect">
        "A bias that's larger than its scatter. Six matches are few: pure chance passes this test "
        "about one time in 14 on a plate, so about one guesser in four passes somewhere. A real "
        "effect can fail it too. If in doubt, try again."
      </Term>
    </dl>
  </section>
}

view Term(name: Str, children: view()) {
  <div><dt>{name}</dt><dd>children()</dd></div>
}
