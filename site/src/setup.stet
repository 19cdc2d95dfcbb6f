// What the page needs to put a run on show, whether it's of a plate or of the reader's own study.
import colors { Color }
import ./any_run { AnyRun }
import ./essays
import ./measurement { Measurement, match_count }
import ./plate_run { PlateRun }
import ./scale { Scale }
import ./scene { Scene, scene_for }

// `places` say where the reference is in the first match, and once the surroundings are swapped.
pub data Setup {
  run: AnyRun,
  scene: Scene,
  scale: Scale,
  reference: Color,
  match_count: Int,
  places: (Text, Text),
}

pub fn Setup.of_plate(run: PlateRun) -> Setup {
  terms = essays.terms(run.plate)
  Setup {
    run: :of_plate(run),
    scene: scene_for(run.plate),
    scale: run.plate.scale,
    reference: run.reference_color(),
    match_count: run.plate.match_count,
    places: (terms.usual_place, terms.swapped_place),
  }
}

pub fn Setup.of_measurement(measurement: Measurement) -> Setup {
  claim result.reference == measurement.paint and result.scene == measurement.scene

  Setup {
    run: :of_measurement(measurement),
    scene: measurement.scene,
    scale: measurement.scale(),
    reference: measurement.paint,
    match_count,
    places: essays.study_places(measurement.scene),
  }
}
