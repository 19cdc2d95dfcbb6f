// The page's frame: its title, its tabs and the screen that's open.
import icons { Icon }
import widgets/dialog
import widgets/tabs
import ./notebook { Notebook }
import ./plate_screen { PlateScreen }
import ./portfolio { Portfolio }
import ./results { Results }
import ./scene { scene_for }
import ./screen { Screen }
import ./session
import ./studio { Studio }

// Dealing a plate again changes its reference, so nothing does that unless the reader has said yes.
claim before Notebook.deal_again(_, _, _) { dialog.confirm returned true }

// Nor is a measurement abandoned or removed without a yes.
claim before Portfolio.abandon(_, _) { dialog.confirm returned true }
claim before Portfolio.remove(_, _) { dialog.confirm returned true }

view Page() {
  <div class="page">
    <header class="masthead" id="masthead">
      <h1>"Color Depends on Company"</h1>
      <tabs.Tabs
        id="screens"
        aria-label="Plates"
        items={screen.screens}
        selected={screen.current}
        on.select={screen.select(value)}
      >
        view label(item) { <TabLabel item={item}/> }
      </tabs.Tabs>
    </header>
    <main id="screen" tabindex="-1">
      if session.are_results_lost {
        <p class="alert unread" role="alert">"Your saved results couldn't be read."</p>
      }
      <tabs.Panel id="screens">
        match screen.current {
          :plate(plate) => <PlateScreen key={plate.name} plate={plate}/>
          :results => <Results/>
          :studio => <Studio/>
        }
      </tabs.Panel>
    </main>
    <dialog.ConfirmDialog/>
  </div>
}

view TabLabel(item: Screen) {
  if item is :plate(plate) {
    scene = scene_for(plate)
    <span
      class="emblem emblem-{scene.layout.name}"
      style.color="{scene.first}"
      style.background-color="{scene.second}"
    >
      if session.notebook.run(plate).progress().is_bridged {
        <Icon name={icons.check}/><span class="sr-only">"Done: "</span>
      }
    </span>
  }
  <span class="tab-title">{item.title()}</span>
}
