// The hydraulic model of a surveyed cross-section. hydraulics.c answers the port.
import glue
import grants

// Manning's n. The range is far wider than any river's, and keeps every discharge finite.
pub type Roughness = F64 where 0.001 <= it <= 10.0

// The energy slope, in meters per meter.
pub type Slope = F64 where 0.0 < it <= 1.0, "a slope has to be above 0 and at most 1"

// A part of the section with one roughness, such as the channel or a floodplain.
pub data Zone { name: Text, roughness: Roughness }

// In meters. The range also stops a NaN from C, which no flood would count as being above.
pub type Elevation = F64 where -10_000.0 <= it <= 10_000.0

// `bed` is the lowest ground, and `top` is the lower end of the survey.
pub data Extent { bed: Elevation, top: Elevation }

// A section that's held open in C, with the slope and roughness that are being tried.
pub foreign type Model

pub port Hydraulics {
  Model.open(surveys: grants.Readable, name: Str, slope: Slope) -> Model fails glue.LibraryError
  Model.extent(self) readonly -> Extent
  Model.zones(self) readonly -> List<Zone>
  Model.slope(self) readonly -> Slope
  Model.set_slope(edit self, slope: Slope)

  // Returns false if there's no such zone.
  Model.set_roughness(edit self, zone: Str, roughness: Roughness) -> Bool

  // Takes stages in meters, and returns cubic meters per second.
  Model.discharges(self, stages: [F64]) readonly -> List<F64>
    guarded claim result.size == stages.size
    guarded claim every discharge in result { discharge.is_finite() and discharge >= 0.0 }
}
