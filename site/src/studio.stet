// A place to play, where the reader picks the colors, and may then measure them.
import colors { Color }
import json { Json }
import storage
import widgets/dialog
import ./axis { Axis }
import ./bridge_handle { BridgeHandle }
import ./measurement { Measurement }
import ./measuring { Measuring }
import ./patch_labels { PatchLabels }
import ./picture { Picture }
import ./recovery
import ./refusal { Refusal }
import ./scene { Layout, Scene, hex }
import ./screen
import ./seed
import ./session

table Idea | title: Str | layout: Layout | paint: Str | first: Str | second: Str {
  ochre    | "Ochre"    | :grounds       | "#b98a3e"  | "#2f7fa6"  | "#f7a41d"
  moss     | "Moss"     | :grounds       | "#93a061"  | "#1f6b52"  | "#f0dc4e"
  plum     | "Plum"     | :grounds       | "#94689c"  | "#3a1a5c"  | "#d9c3cf"
  coral    | "Coral"    | :stripes       | "#ee5a52"  | "#ffd92e"  | "#3730c9"
  mint     | "Mint"     | :stripes       | "#2fe0a0"  | "#ff9a1f"  | "#d61fe0"
  dusk     | "Dusk"     | :floor         | "#7a665c"  | "#7a665c"  | "#f4ccb8"
}

// What the reader has chosen in the studio. A measurement has its own copy of these colors.
data Study {
  layout: Layout,
  paint: Color,
  first: Color,
  second: Color,
  is_swapped: Bool = false,
  axis: Axis = :lightness,
}

Study is Json

fn Study.scene(self) -> Scene { Scene { layout: @layout, first: @first, second: @second } }

fn Study.colors(self) -> [Color; 3] { [@paint, @first, @second] }

fn Idea.study(self) -> Study {
  Study { layout: @layout, paint: hex(@paint), first: hex(@first), second: hex(@second) }
}

live study_slot = storage.slot("study", Idea.ochre.study())
live study = @study_slot.value

action start_from(idea: Idea) {
  skip if running

  has_own_colors = not Idea.all.any(it => it.study().colors() == @study.colors())
  if has_own_colors {
    question = "Start from {idea.title}?"
    detail = "The colors that you've chosen will be replaced."
    if not await dialog.confirm(question, detail: detail, accept: "Replace my colors") { return }
  }

  @study_slot.set(Study { ..idea.study(), axis: @study.axis })
}

pub view Studio() {
  if session.portfolio.open is some(measurement) {
    <Measuring measurement={measurement}/>
  } else {
    <Painting/>
  }
}

view Painting() {
  if recovery.is_lost(@study_slot) {
    <p class="alert unread" role="alert">"Your saved study couldn't be read."</p>
  }
  <div class="spread">
    <section class="prose lead">
      <h2>"Make one color look like two."</h2>
      <p>
        "Josef Albers set his students this problem, with colored paper. Here both patches are "
        "always the same paint. Choose company that drives them as far apart as you can."
      </p>
    </section>
    <Easel/>
    <section class="prose rest">
      <div class="paints">
        <PaintPicker
          name="Both patches"
          color={@study.paint}
          on.pick={@study_slot.change(it => it.paint = value)}
        />
        <PaintPicker
          name="Company 1"
          color={@study.first}
          on.pick={@study_slot.change(it => it.first = value)}
        />
        <PaintPicker
          name="Company 2"
          color={@study.second}
          on.pick={@study_slot.change(it => it.second = value)}
        />
      </div>
      <MeasureForm/>
      <p class="aside">"Or start from one of these."</p>
      <div class="ideas">
        for idea in Idea.all { <IdeaButton idea={idea}/> }
      </div>
    </section>
  </div>
}

view Easel() {
  var reach = 0

  <div class="bench">
    <div>
      <BridgeHandle layout={@study.layout} reach={@reach} on.pull={@reach = value}>
        <Picture
          scene={@study.scene()}
          is_swapped={@study.is_swapped}
          left={@study.paint}
          right={@study.paint}
          reach={@reach}
        />
      </BridgeHandle>
      <PatchLabels
        layout={@study.layout}
        paints={(@study.paint, @study.paint)}
        right_name="The same paint"
      />
    </div>
    <div class="controls">
      <div class="segmented">
        for layout in Layout.all {
          <button
            aria-pressed={layout == @study.layout}
            on.click={@study_slot.change(it => it.layout = layout)}
          >
            {layout.title}
          </button>
        }
      </div>
      <button on.click={@study_slot.change(it => it.is_swapped = not it.is_swapped)}>
        "Swap sides"
      </button>
    </div>
  </div>
}

view MeasureForm() {
  // A refusal shows only while she has the choices that it was about.
  var refused: Refusal? = none
  live obstacle = Refusal.of(@study.scene(), @study.paint, @study.axis)

  fn measure() {
    @refused = @obstacle
    if @obstacle is not none { return }
    session.begin_measurement(Measurement(@study.scene(), @study.paint, @study.axis, seed.fresh()))
    screen.go(:studio)
  }

  <form class="measure" on.submit={measure()}>
    <select
      aria-label="Scale"
      value={@study.axis}
      on.change={@study_slot.change(it => it.axis = value)}
    >
      for choice in Axis.all { <option value={choice.name}>{choice.title}</option> }
    </select>
    <button class="primary">"Measure this study"</button>
  </form>
  if @refused == @obstacle and @obstacle is some(reason) {
    <p class="alert" role="alert">{reason.sentence()}</p>
  }
}

view PaintPicker(name: Str, color: Color, on.pick: Color) {
  <label><input type="color" value={color} on.input={on.pick(value)}/>{name}</label>
}

view IdeaButton(idea: Idea) {
  sample = idea.study()

  <button class="plain" aria-label={idea.title} on.click={start_from(idea)}>
    <Picture scene={sample.scene()} left={sample.paint} right={sample.paint}/>
    {idea.title}
  </button>
}
