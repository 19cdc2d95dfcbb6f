// A plate's screen: its matches, and then its bridge and its finding.
import ./essays
import ./finding { Finding }
import ./matching { Matching }
import ./plate { Plate }
import ./plate_run { PlateRun }
import ./reveal { Reveal }
import ./run { Question }
import ./screen
import ./session
import ./setup { Setup }

pub view PlateScreen(plate: Plate) {
  run = session.notebook.run(plate)

  <p class="plate-name">{plate.title}</p>
  if run.question() is some(question) {
    <PlateMatching run={run} question={question}/>
  } else {
    <Reveal setup={Setup.of_plate(run)} finding={Finding.of_plate(plate, run.matches())}>
      view ending() {
        next = screen.next_to_do()
        <div class="onward">
          <button class="primary" on.click={screen.go(next)}>"Next: {next.title()}"</button>
          <button class="ghost" on.click={session.try_again(run)}>"Try again"</button>
        </div>
      }
    </Reveal>
  }
}

view PlateMatching(run: PlateRun, question: Question) {
  // Another tab can replace the whole notebook while this plate is being matched.
  var first_reference = run.reference_color()

  setup = Setup.of_plate(run)

  <Matching setup={setup} question={question} is_replaced={setup.reference != @first_reference}>
    view lead() {
      <h2>{essays.headline(run.plate)}</h2>
      <p>{essays.invitation(run.plate)}</p>
      <p><strong>{essays.instruction(run.plate)}</strong></p>
    }
  </Matching>
}
