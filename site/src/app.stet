// The page's frame: its title, its tabs and the screen that's open.
import widgets/tabs
import ./matching { Matching }
import ./plate { Plate }
import ./reveal { Reveal }
import ./session

var open_plate = Plate.first_look

view Page() {
  <div class="page">
    <header class="masthead">
      <h1>"Color Depends on Company"</h1>
      <tabs.Tabs
        id="screens"
        aria-label="Plates"
        items={Plate.all}
        selected={@open_plate}
        on.select={@open_plate = value}
      >
        view label(plate) { {plate.title} }
      </tabs.Tabs>
    </header>
    <main>
      <tabs.Panel id="screens">
        <PlateScreen key={@open_plate.name} plate={@open_plate}/>
      </tabs.Panel>
    </main>
  </div>
}

view PlateScreen(plate: Plate) {
  run = session.notebook.run(plate)

  if run.question() is some(question) {
    <Matching run={run} question={question}/>
  } else {
    <Reveal run={run}/>
  }
}
