// These tests call the real C code, in its sandbox.

fn open_survey(name: Str) -> Model { Model.open(grants.readable("testdata/surveys"), name) }

test "a survey gives its zones and its extent" {
  model = open_survey("compound.csv")
  expect model.extent() == Extent { bed: 0.0, top: 5.0 }
  expect model.zones()
    == [Zone { name: "channel", roughness: 0.03 }, Zone { name: "plain", roughness: 0.06 }]
}

test "a survey may have a byte-order mark, CR LF, spaces, and its zone on every row" {
  expect open_survey("spreadsheet.csv").zones() == [Zone { name: "main", roughness: 0.04 }]
}

table Damage      | message: Str {
  backward        | "offsets can't go backward, on line 4"
  bad_elevation   | "an elevation has to be a number within 10,000 m of the datum, on line 3"
  bad_name        | "a zone needs a name of letters, digits, - and _, on line 2"
  bad_offset      | "an offset has to be a number within 10,000 km, on line 3"
  empty_zone      | "a zone can't start at the last point"
  extra_cell      | "there are more than four cells, on line 2"
  missing         | "No such file or directory"
  name_reused     | "an earlier zone has this name, on line 4"
  no_zone         | "the first point needs a zone, on line 2"
  short           | "a survey needs at least three points"
  smooth          | "roughness has to be from 0.001 to 10, on line 2"
  swapped         | "expected the header offset,elevation,zone,roughness, on line 1"
  two_roughnesses | "this zone already has another roughness, on line 3"
  zero_byte       | "it isn't plain text"
}

test "a damaged survey is refused, with the reason" {
  damage = each(Damage.all)
  _ = Model.open(grants.readable("testdata/damaged"), "{damage.name}.csv") catch e {
    expect e.message == damage.message
    return
  }

  panic("{damage.name}.csv was accepted")
}

test "a name can't lead out of the folder, or be cut short by a zero byte" {
  expect open_survey(
    each("../surveys/compound.csv", "compound.csv\0.bak")
  ) fails glue.LibraryError { message: "expected the name of a file in the survey folder" }
}
