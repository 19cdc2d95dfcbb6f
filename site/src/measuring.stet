// A study while it's being measured. It takes the whole studio's place, since the easel and the
// ideas would show the true match.
import ./advice { Advice }
import ./finding { Finding }
import ./matching { Matching }
import ./picture { Picture }
import ./reveal { Reveal }
import ./screen
import ./session
import ./setup { Setup }
import ./study_run { StudyRun }
import ./tally { Tally }

pub view Measuring(study: StudyRun) {
  if study.question() is some(question) {
    // Another paint is another study, so it gets no notice of a new reference.
    <Matching
      key={study.paint}
      setup={Setup.of_study(study)}
      question={question}
      on.submit={session.submit_to_study(study, value)}
      on.take_back={session.take_back_from_study(study)}
    >
      view lead() {
        <h2>"How far do your own colors move you?"</h2>
        <p>
          "The reference is your paint, and the slider makes a copy of it {study.axis.less} or "
          "{study.axis.more}. The easel is put away, since it would show you the true match."
        </p>
        <p><strong>"Move the slider until patch B looks the same as patch A."</strong></p>
      }
      view way_out() { <Abandon study={study}/> }
    </Matching>
  } else {
    <Reveal
      setup={Setup.of_study(study)}
      matches={study.matches()}
      finding={Finding.of_study(study)}
      is_bridged={study.is_bridged}
      can_take_back={study.can_take_back()}
      on.take_back={session.take_back_from_study(study)}
      on.draw_out={session.draw_out_study_bridge(study)}
      on.bridge={session.bridge_study(study)}
    >
      view ending() { <Ending study={study}/> }
      view way_out() { <Abandon study={study}/> }
    </Reveal>
  }
}

view Abandon(study: StudyRun) {
  <div class="onward"><button on.click={abandon(study)}>"Abandon"</button></div>
}

action abandon(seen: StudyRun) {
  skip if running

  if await session.abandon_study(seen) { screen.go(:studio) }
}

view Ending(study: StudyRun) {
  fn go_back() {
    session.close_study(study)
    screen.go(:studio)
  }

  advised = Advice.of(study.paint, study.axis, Tally.of_study(study))

  <p class="advice"><strong>{advised.sentence(study.paint, study.scene)}</strong></p>
  if advised is :change_to(color) {
    <Picture scene={study.scene} left={study.paint} right={color}/>
  }
  <div class="onward">
    <button class="primary" on.click={go_back()}>"Back to the studio"</button>
  </div>
}
