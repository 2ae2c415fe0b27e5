// The rating, which gives the discharge up to the highest gauging.
import ./gaugings { Gaugings }
import ./power_law { PowerLaw }
import ./units { Discharge, Stage, rounded_discharge }

pub type Rating { pub readonly lowest: PowerLaw }

pub fn Rating.new(lowest: PowerLaw) -> Rating { Rating { lowest } }

pub fn Rating.fit(gaugings: Gaugings) -> Rating { Rating(PowerLaw.fit(gaugings.by_stage)) }

// Returns none if the discharge is too large to hold.
pub fn Rating.discharge(self, stage: Stage) -> Discharge? { rounded_discharge(@lowest.flow(stage)) }

pub fn Rating.formulas(self) -> Text { "rating: {@lowest.formula()}\n" }
