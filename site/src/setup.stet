// What the page needs to put a run on show, whether it's of a plate or of the reader's own study.
import colors { Color }
import ./essays
import ./measurement { Measurement, match_count }
import ./plate_run { PlateRun }
import ./scale { Scale }
import ./scene { Scene, scene_for }

// A deal and the matches made so far. A tab can sleep through any number of changes, so a view that
// keeps anything about a run has this as its key.
pub type Attempt = of_plate(PlateRun) | of_measurement(Measurement)

// `places` say where the reference is in the first match, and once the surroundings are swapped.
pub data Setup {
  attempt: Attempt,
  scene: Scene,
  scale: Scale,
  reference: Color,
  match_count: Int,
  places: (Text, Text),
}

pub fn Setup.of_plate(run: PlateRun) -> Setup {
  terms = essays.terms(run.plate)
  Setup {
    attempt: :of_plate(run.without_bridge()),
    scene: scene_for(run.plate),
    scale: run.plate.scale,
    reference: run.reference_color(),
    match_count: run.plate.match_count,
    places: (terms.usual_place, terms.swapped_place),
  }
}

pub fn Setup.of_measurement(measurement: Measurement) -> Setup {
  claim result.reference == measurement.paint and result.scene == measurement.scene

  Setup {
    attempt: :of_measurement(measurement.without_bridge()),
    scene: measurement.scene,
    scale: measurement.scale(),
    reference: measurement.paint,
    match_count,
    places: essays.study_places(measurement.scene),
  }
}
