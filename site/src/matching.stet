// A plate or a measurement while it's being matched.
import icons { Icon }
import ./patch_labels { PatchLabels }
import ./picture { Picture }
import ./run { Notch, Question, is_swapped }
import ./session
import ./setup { Setup }
import ./take_back { TakeBack }

// `lead` is the words before the picture, and `way_out` comes after all the rest. A plate
// `is_replaced` if it has had a new reference since it was opened.
pub view Matching(
  setup: Setup,
  question: Question,
  is_replaced: Bool = false,
  lead: view(),
  way_out: view() = view() {},
) {
  <div class="spread">
    <section class="prose lead">lead()</section>
    <SliderBench key={setup.run.without_bridge()} setup={setup} question={question}/>
    <section class="prose rest">
      if setup.match_count > 1 {
        <MatchCounter index={question.index} count={setup.match_count} is_replaced={is_replaced}/>
      }
      if setup.run.can_take_back() { <TakeBack run={setup.run}/> }
      <p class="aside">
        "Go by how it looks. If you correct for a trick that you expect, you'll measure your guess and not your eye."
      </p>
      way_out()
    </section>
  </div>
}

// The picture, with the slider that sets her patch.
view SliderBench(setup: Setup, question: Question) {
  var notch: Notch = question.start

  // An untouched slider can't be submitted, or a double click would count as two matches.
  var is_touched = false

  fn move_to(position: Int) {
    @notch = position.clamp(0, question.last)
    @is_touched = true
  }

  fn submit() {
    if not @is_touched { return }
    session.submit(setup.run, @notch)
    is_last = question.index + 1 == setup.match_count
    Window.focus(if is_last { "bridge" } else { "your-patch" })
  }

  (scale, scene) = (setup.scale, setup.scene)

  <form class="bench" on.submit={submit()}>
    <div>
      <Picture
        scene={scene}
        is_swapped={is_swapped(question.index)}
        left={setup.reference}
        right={scale.color(question.level_at(@notch))}
      />
      <PatchLabels layout={scene.layout}/>
    </div>
    <div class="controls">
      <div class="adjuster">
        <button type="button" class="ghost" on.click={move_to(@notch - 1)}>
          <Icon name={icons.chevron_left}/><span>{scale.less()}</span>
        </button>
        <input
          type="range"
          id="your-patch"
          aria-label="Your patch"
          min="0"
          max={question.last}
          value={@notch}
          on.input={move_to(value)}
          on.keydown.enter.prevent={submit()}
        />
        <button type="button" class="ghost" on.click={move_to(@notch + 1)}>
          <span>{scale.more()}</span><Icon name={icons.chevron_right}/>
        </button>
      </div>
      <button class="primary" disabled={not @is_touched}>"They look the same"</button>
    </div>
  </form>
}

view MatchCounter(index: Int, count: Int, is_replaced: Bool) {
  <div class="progress">
    <div class="pips" aria-hidden="true">
      for pip in 0..count {
        <span class.done={pip < index} class.current={pip == index}></span>
      }
    </div>
    <p role="status">
      <strong>"Match {index + 1} of {count}."</strong>
      if is_replaced {
        " This plate has been given a new reference since you opened it."
      } else if index > 0 {
        " The surroundings have changed sides. The reference hasn't changed at all."
      }
    </p>
  </div>
}
