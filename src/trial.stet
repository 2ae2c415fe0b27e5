// A station's gaugings and rating, with the open model that's being matched to them.
import ./departures { Departure, listing }
import ./gaugings { Gaugings }
import ./hydraulics { Model }
import ./rating { Rating }
import ./units { Discharge, Stage, TooLarge, rounded_discharge }

pub type UpperCount = Int where it >= 1, "there has to be at least one upper gauging"

pub type Trial { pub model: Model, pub readonly gaugings: Gaugings, pub readonly rating: Rating }

// A way in which the survey doesn't suit the stages that it's needed for.
pub type Mismatch = above_survey(stage: Stage, top: F64) | dry_at_join(join: Stage, bed: F64)

Mismatch is Shown {
  fn text(self) -> Text {
    match self {
      :above_survey(stage, top) =>
        "both ends of the survey have to reach {stage} m, but one is at {top} m"
      :dry_at_join(join, bed) => "the highest gauging, at {join} m, isn't above the bed, at {bed} m: check the survey's datum"
    }
  }
}

pub fn Trial.new(take model: Model, take gaugings: Gaugings, rating: Rating) -> Trial {
  extent = model.extent()
  join = gaugings.highest()
  if F64(join) <= extent.bed { fail Mismatch.dry_at_join(join, extent.bed) }
  if F64(join) > extent.top { fail Mismatch.above_survey(join, extent.top) }
  Trial { model, gaugings, rating }
}

fn Trial.modeled(self, stages: [Stage]) -> List<Discharge> {
  @model.discharges(stages.map(stage => F64(stage)))
    .map(discharge => rounded_discharge(discharge) else fail TooLarge {})
}

pub fn Trial.summary(self) -> Text {
  count = @gaugings.by_stage.size.with_noun("gauging", "gaugings")
  "{count} from {@gaugings.lowest()} m to {@gaugings.highest()} m\nrating: {@rating.formula()}\n"
}

fn Trial.settings(self) -> Text {
  zones = @model.zones().map(zone => "{zone.name} {zone.roughness}").join(", ")
  "model: slope {@model.slope().without_exponent()}, roughness {zones}\n"
}

// Shows how far the `count` highest gaugings are from the model as it stands.
pub fn Trial.comparison(self, count: UpperCount) -> Text {
  upper = @gaugings.by_stage.last_items(count)
  modeled = @modeled(upper.map(gauging => gauging.stage))
  departures =
    List.filled_by(upper.size, i => Departure { gauging: upper[i], expected: modeled[i] })
  @settings() + listing(departures, "modeled")
}
