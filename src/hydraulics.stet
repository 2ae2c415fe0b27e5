// The hydraulic model of a surveyed cross-section. hydraulics.c answers the port.
import glue
import grants

// Manning's n. The range is far wider than any river's, and keeps every discharge finite.
pub type Roughness = F64 where 0.001 <= it <= 10.0

// A part of the section with one roughness, such as the channel or a floodplain.
pub data Zone { name: Text, roughness: Roughness }

// `bed` is the lowest ground, and `top` is the lower end of the survey. Both are in meters.
pub data Extent { bed: F64, top: F64 }

// A section that's loaded in C, and stays open until this is dropped.
pub foreign type Model

pub port Hydraulics {
  Model.open(surveys: grants.Readable, name: Str) -> Model fails glue.LibraryError
  Model.extent(self) readonly -> Extent
  Model.zones(self) readonly -> List<Zone>
}
