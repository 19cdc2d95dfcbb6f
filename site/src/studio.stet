// A place to play, where the reader picks the colors and nothing is measured.
import colors { Color }
import ./bridge_handle { BridgeHandle }
import ./patch_labels { PatchLabels }
import ./picture { Picture }
import ./scene { Layout, Scene, hex }

table Idea | title: Str | layout: Layout | patch: Str | first: Str | second: Str {
  ochre    | "Ochre"    | :grounds       | "#b98a3e"  | "#2f7fa6"  | "#f7a41d"
  moss     | "Moss"     | :grounds       | "#93a061"  | "#1f6b52"  | "#f0dc4e"
  plum     | "Plum"     | :grounds       | "#94689c"  | "#3a1a5c"  | "#d9c3cf"
  coral    | "Coral"    | :stripes       | "#ee5a52"  | "#ffd92e"  | "#3730c9"
  mint     | "Mint"     | :stripes       | "#2fe0a0"  | "#ff9a1f"  | "#d61fe0"
  dusk     | "Dusk"     | :floor         | "#7a665c"  | "#7a665c"  | "#f4ccb8"
}

fn Idea.scene(self) -> Scene {
  Scene { layout: @layout, first: hex(@first), second: hex(@second) }
}

// These are outside the view, so that a visit to another screen doesn't lose them.
var study = Idea.ochre.scene()
var paint = hex(Idea.ochre.patch)
var is_swapped = false

fn start_from(idea: Idea) {
  @study = idea.scene()
  @paint = hex(idea.patch)
  @is_swapped = false
}

pub view Studio() {
  <div class="spread">
    <section class="prose lead">
      <h2>"Make one color look like two."</h2>
      <p>
        "Josef Albers set his students this problem, with colored paper. Here both patches are "
        "always the same paint. Choose company that drives them as far apart as you can."
      </p>
    </section>
    <Easel/>
    <section class="prose rest">
      <div class="paints">
        <PaintPicker name="Both patches" color={edit @paint}/>
        <PaintPicker name="Company 1" color={edit @study.first}/>
        <PaintPicker name="Company 2" color={edit @study.second}/>
      </div>
      <p class="aside">"Or start from one of these."</p>
      <div class="ideas">
        for idea in Idea.all { <IdeaButton idea={idea}/> }
      </div>
    </section>
  </div>
}

view Easel() {
  var reach = 0

  <div class="bench">
    <div>
      <BridgeHandle layout={@study.layout} reach={@reach} on.pull={@reach = value}>
        <Picture
          scene={@study}
          is_swapped={@is_swapped}
          left={@paint}
          right={@paint}
          reach={@reach}
        />
      </BridgeHandle>
      <PatchLabels layout={@study.layout} paints={(@paint, @paint)} right_name="The same paint"/>
    </div>
    <div class="controls">
      <div class="segmented">
        for layout in Layout.all {
          <button aria-pressed={layout == @study.layout} on.click={@study.layout = layout}>
            {layout.title}
          </button>
        }
      </div>
      <button on.click={@is_swapped = not @is_swapped}>"Swap sides"</button>
    </div>
  </div>
}

view PaintPicker(name: Str, edit color: Color) {
  <label><input type="color" value={edit @color}/>{name}</label>
}

view IdeaButton(idea: Idea) {
  <button class="plain" aria-label={idea.title} on.click={start_from(idea)}>
    <Picture scene={idea.scene()} left={hex(idea.patch)} right={hex(idea.patch)}/>
    {idea.title}
  </button>
}
