// These tests call the real C code, in its sandbox.
import sim
import tasks
import ./units { Stage }

fn open_survey(name: Str) -> Model {
  Model.open(grants.readable("testdata/surveys"), name, 0.0009)
}

test "a survey gives its zones and its extent" {
  model = open_survey("compound.csv")
  expect model.extent() == Extent { bed: 0.0, top: 5.0 }
  expect model.zones()
    == [Zone { name: "channel", roughness: 0.03 }, Zone { name: "plain", roughness: 0.06 }]
}

test "the top is the lower end, on whichever side, and the bed may be far above the datum" {
  model = open_survey("upland.csv")
  expect model.extent() == Extent { bed: 312.407, top: 314.007 }
  expect model.zones() == [Zone { name: "all", roughness: 10.0 }]
}

test "a survey may have a byte-order mark, CR LF, spaces, and its zone on every row" {
  expect open_survey("spreadsheet.csv").zones() == [Zone { name: "main", roughness: 0.04 }]
}

test "a line that begins with # is a comment, unless its first cell is a spreadsheet's error" {
  stages = [0.5, 6.0]
  expect open_survey("commented.csv").discharges(stages)
    == open_survey("flume.csv").discharges(stages)
}

table Damage      | message: Str {
  backward        | "offsets can't go backward, on line 4"
  bad_elevation   | "an elevation has to be a number within 10,000 m of the datum, on line 3"
  bad_name        | "a zone needs a name of letters, digits, - and _, on line 2"
  bad_offset      | "an offset has to be a number within 10,000 km, on line 3"
  empty_zone      | "the zone that starts here has no width, on line 4"
  extra_cell      | "there are more than four cells, on line 2"
  far_left        | "an offset has to be a number within 10,000 km, on line 2"
  far_right       | "an offset has to be a number within 10,000 km, on line 4"
  missing         | "No such file or directory"
  name_reused     | "an earlier zone has this name, on line 4"
  no_elevation    | "an elevation has to be a number within 10,000 m of the datum, on line 3"
  no_name         | "a zone needs a name of letters, digits, - and _, on line 3"
  no_roughness    | "roughness has to be from 0.001 to 10, on line 3"
  no_zone         | "the first point needs a zone, on line 2"
  rough           | "roughness has to be from 0.001 to 10, on line 2"
  short           | "a survey needs at least three points"
  smooth          | "roughness has to be from 0.001 to 10, on line 2"
  swapped         | "expected the header offset,elevation,zone,roughness, on line 1"
  too_deep        | "an elevation has to be a number within 10,000 m of the datum, on line 3"
  too_high        | "an elevation has to be a number within 10,000 m of the datum, on line 2"
  two_roughnesses | "this zone already has another roughness, on line 3"
  zero_byte       | "it isn't plain text"
}

test "a damaged survey is refused, with the reason" {
  damage = each(Damage.all)
  _ = Model.open(grants.readable("testdata/damaged"), "{damage.name}.csv", 0.0009) catch e {
    expect e.message == damage.message
    return
  }

  panic("{damage.name}.csv was accepted")
}

test "a name can't lead out of the folder, or be cut short by a zero byte" {
  expect open_survey(
    each("../surveys/compound.csv", "compound.csv\0.bak")
  ) fails glue.LibraryError { message: "expected the name of a file in the survey folder" }
}

// Manning's equation for one zone, at the slope that `open_survey` gives.
fn manning(area: F64, perimeter: F64, roughness: F64) -> F64 {
  area * (area / perimeter).powi(2).cbrt() * 0.03 / roughness
}

fn Model.gives(self, stage: F64, expected: F64) -> Bool {
  (@discharges([stage])[0] - expected).abs() <= 1e-6 * expected
}

test "a hollow behind a bank carries flow, unless it's raised to the crest as README.md says" {
  channel = manning(25.0, 15.0, 0.03)
  expect open_survey("levee.csv").gives(2.5, channel + manning(60.0, 43.0, 0.06))
  expect open_survey("compound.csv").gives(2.5, channel)
  expect open_survey("compound.csv").gives(3.0, manning(30.0, 16.0, 0.03))
}

test "a steep bank may have a zone of its own, but then slows only the water in that zone" {
  expect open_survey("steep_bank.csv").gives(2.0, manning(20.0, 12.0, 0.03))
}

test "simple shapes match Manning's equation, worked by hand" {
  compound = open_survey("compound.csv")
  expect compound.discharges([-1.0, 0.0]) == [0.0, 0.0]
  expect compound.discharges([]) == []
  expect compound.gives(2.0, manning(20.0, 14.0, 0.03))
  expect compound.gives(3.0, manning(30.0, 16.0, 0.03))
  expect compound.gives(4.0, manning(40.0, 17.0, 0.03) + manning(40.0, 41.0, 0.06))
  expect open_survey("spreadsheet.csv").gives(2.0, manning(4.0, 4.0 * F64.sqrt(2.0), 0.04))
}

test "an open model keeps its slope and roughness, and no other model sees them" {
  var model = open_survey("compound.csv")
  other = open_survey("compound.csv")
  model.set_slope(0.0036)
  expect model.set_roughness("plain", 0.1)
  expect not model.set_roughness(each("Plain", "", "plain\0"), 0.2)
  expect model.slope() == 0.0036 and model.zones().map(zone => zone.roughness) == [0.03, 0.1]
  expect model.gives(4.0, 2.0 * (manning(40.0, 17.0, 0.03) + manning(40.0, 41.0, 0.1)))
  expect other.gives(4.0, manning(40.0, 17.0, 0.03) + manning(40.0, 41.0, 0.06))
}

// A slow, plain model of one zone, which adds up thin vertical strips of water.
fn by_strips(ground: [(F64, F64)], roughness: F64, stage: F64) -> F64 {
  var area = 0.0, perimeter = 0.0
  for i in 1..ground.size {
    width = (ground[i].0 - ground[i - 1].0) / 10_000.0
    rise = (ground[i].1 - ground[i - 1].1) / 10_000.0
    for strip in 0..10_000 {
      depth = stage - (ground[i - 1].1 + rise * (F64(strip) + 0.5))
      if depth > 0.0 {
        area += depth * width
        perimeter += width.hypot(rise)
      }
    }
  }

  if area > 0.0 { manning(area, perimeter, roughness) } else { 0.0 }
}

test "an uneven section matches a sum of thin strips" {
  stage = each(0.0, 0.7, 1.1, 2.0, 2.6, 3.0, 4.1, 5.2)
  expected = by_strips([(-30.0, 5.5), (-12.0, 2.8), (0.0, 2.4)], 0.08, stage)
    + by_strips([(0.0, 2.4), (3.0, 0.2), (7.0, 1.1), (11.0, -0.3), (15.0, 3.0)], 0.035, stage)
    + by_strips([(15.0, 3.0), (22.0, 1.9), (40.0, 5.2)], 0.05, stage)

  // Each edge of the water is only placed to the nearest strip.
  expect (open_survey("uneven.csv").discharges([stage])[0] - expected).abs() <= 1e-3 * expected
}

test "any slope and roughness give a finite discharge" (
  slope: Slope,
  roughness: Roughness,
  stage: Stage,
) {
  var model = open_survey("uneven.csv")
  model.set_slope(slope)
  expect model.set_roughness("channel", roughness)
  expect model.discharges([F64(stage)])[0].is_finite()
}

// The command never passes such a stage, but it's a way to get a bad answer from the real C code.
test "a discharge that isn't finite never reaches Stet code" {
  sim.allow_panics(1)
  stage = each(F64.nan(), 1e300)
  expect tasks.isolated(() => open_survey("compound.csv")
    .discharges([1.0, stage])) fails tasks.StopReport { reason: :panic, .. }
}

test "each answer is for the stage in the same place, whatever else is asked" (
  stages: List<Stage>,
) {
  model = open_survey("uneven.csv")
  meters = stages.map(stage => F64(stage)) + [4.0, 1.0, 4.0, 2.5]
  expect model.discharges(meters) == meters.map(stage => model.discharges([stage])[0])
}

test "an answer that's negative, or has the wrong size, never reaches Stet code" {
  sim.allow_panics(1)
  model = open_survey("compound.csv")
  Model.discharges.answer_next([0.0])
  expect tasks.isolated(() => model.discharges([1.0])) == [0.0]

  answer: List<F64> = each([-0.0001], [], [1.0, 2.0])
  Model.discharges.answer_next(answer)
  expect tasks.isolated(() => model.discharges([1.0])) fails tasks.StopReport { reason: :panic, .. }
}

test "a survey may reach the limits of elevation" {
  expect open_survey("vast.csv").extent() == Extent { bed: -10_000.0, top: 10_000.0 }
}
