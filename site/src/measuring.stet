// A study while it's being measured. It takes the whole studio's place, since the easel and the
// ideas would show the true match.
import ./advice { Advice }
import ./finding { Finding }
import ./matching { Matching }
import ./measurement { Measurement }
import ./picture { Picture }
import ./reveal { Reveal }
import ./screen
import ./session
import ./setup { Setup }
import ./tally { Tally }

pub view Measuring(measurement: Measurement) {
  if measurement.question() is some(question) {
    <Matching setup={Setup.of_measurement(measurement)} question={question}>
      view lead() {
        <h2>"How far do your own colors move you?"</h2>
        <p>
          "The reference is your paint, and the slider makes a copy of it {measurement.axis.less} or "
          "{measurement.axis.more}. The easel is put away, since it would show you the true match."
        </p>
        <p><strong>"Move the slider until patch B looks the same as patch A."</strong></p>
      }
      view way_out() { <Abandon measurement={measurement}/> }
    </Matching>
  } else {
    <Reveal setup={Setup.of_measurement(measurement)} finding={Finding.of_measurement(measurement)}>
      view ending() { <Ending measurement={measurement}/> }
      view way_out() { <Abandon measurement={measurement}/> }
    </Reveal>
  }
}

view Abandon(measurement: Measurement) {
  <div class="onward"><button on.click={abandon(measurement)}>"Abandon"</button></div>
}

action abandon(seen: Measurement) {
  skip if running

  if await session.abandon_measurement(seen) { screen.go(:studio) }
}

view Ending(measurement: Measurement) {
  fn go_back() {
    session.close_measurement(measurement)
    screen.go(:studio)
  }

  advised = Advice.of(measurement.paint, measurement.axis, Tally.of_measurement(measurement))

  <p class="advice"><strong>{advised.sentence(measurement.paint, measurement.scene)}</strong></p>
  if advised is :change_to(color) {
    <Picture scene={measurement.scene} left={measurement.paint} right={color}/>
  }
  <div class="onward">
    <button class="primary" on.click={go_back()}>"Back to the studio"</button>
  </div>
}
