// What `--out` may replace, and what's left if a table can't be saved.
import file_details
import io
import server/scenarios {
  CommandResult, check_all_or_nothing, main_host, read_file, start_command, write_file,
}
import system
import ./reports { saved_report }
import ./tool { compound, exact_gaugings, flume, flume_gaugings, refusal, with_gaugings }

const earlier_table = "stage,discharge,source\n1.000,9.000,measured\n2.000,27.000,extrapolated\n"
const other_survey = "offset,elevation,zone,roughness\n0,4,main,0.04\n4,0\n8,4\n"

// Another station's, which have a table's header.
const other_gaugings = "stage,discharge,source\n1.200,12.700,wading\n2.400,34.900,cableway\n"

test "a table that's refused leaves the old one alone" with scenarios {
  with_gaugings(exact_gaugings, () => {
    write_file("table.csv", earlier_table)
    session = compound.run("--rating 10 0.5 100 --flood 4", "write")
    expect session.exit_code == 1 and read_file("table.csv") == earlier_table
    expect session.stderr == "extend-rating: line 1: a discharge is too large to write\n"
  })
}

test "whatever fails, the table is the old one or the new one" with scenarios {
  with_gaugings(exact_gaugings, () => {
    write_file("table.csv", earlier_table)
    check_all_or_nothing(compound.arguments("--flood 4 --step 500"), input: "write")
  })
}

test "the table can't replace the gaugings" with scenarios {
  with_gaugings(exact_gaugings, () => {
    expect compound.run("--flood 4", "write", out: "./gaugings.csv")
      == refusal("the table would overwrite an input")
    expect read_file("gaugings.csv") == exact_gaugings
  })
}

test "the table can't replace another survey in the folder" with scenarios {
  with_gaugings(exact_gaugings, () => {
    write_file("testdata/surveys/weir.csv", other_survey)
    session = compound.run("--flood 4", "write", out: "testdata/surveys/weir.csv")
    expect read_file("testdata/surveys/weir.csv") == other_survey
    expect session == refusal("the table would overwrite a file that isn't an earlier table")
  })
}

test "the table can't replace another station's gaugings" with scenarios {
  with_gaugings(flume_gaugings, () => {
    write_file("other.csv", other_gaugings)
    session = flume.run("--rating 9.5 0 1.5 --flood 5 --step 1000", "write\n", out: "other.csv")
    expect read_file("other.csv") == other_gaugings
    expect session == refusal("the table would overwrite a file that isn't an earlier table")
  })
}

test "gaugings that have a table's header are read, and an earlier table is replaced"
    with scenarios {
  with_gaugings(other_gaugings, () => {
    write_file("earlier.csv", earlier_table)
    expect flume.run("--rating 9.5 0 1.5 --flood 5 --step 1000", "write\n", out: "earlier.csv")
      == CommandResult {
        stdout: saved_report("other_station").session(rows: 6, out: "earlier.csv"),
      }

    expect read_file("earlier.csv")?.lines().size == 7
  })
}

test "a table that a spreadsheet has saved again is still a table" with scenarios {
  with_gaugings(exact_gaugings, () => {
    write_file("table.csv", "\u{feff}{earlier_table.replace("\n", "\r\n")}")
    expect compound.run("--flood 4", "write").exit_code == 0
  })
}

test "a file that can't be read isn't replaced" with scenarios {
  with_gaugings(exact_gaugings, () => {
    write_file("table.csv", other_gaugings)
    main_host().run_function(() => file_details.chmod("table.csv", 0o200))
    expect compound.run("--flood 4", "write")
      == refusal("the table would overwrite a file that can't be read")
    expect read_file("table.csv") == other_gaugings
  })
}

// A table's own lines, and others that come close to them.
table Line     | text: Str {
  header       | "stage,discharge,source"
  wider_header | "stage,discharge,source,date"
  comment      | "# stage,discharge,source"
  measured     | "1.000,9.000,measured"
  extrapolated | "2.000,27.000,extrapolated"
  unmeasured   | "1.000,9.000,unmeasured"
  annotated    | "1.000,9.000,measured by boat"
  blank        | ""
}

test "a file is replaced just if it's empty or an earlier table" with scenarios {
  lines = [each(Line.all), each(Line.all), Line.measured]
  kept = lines[..each(1..4)]
  ending = each("\n", "\r\n")
  contents = kept.map(line => line.text).join(ending) + each(ending, "")
  with_gaugings(exact_gaugings, () => {
    write_file("table.csv", contents)
    session = compound.run("--flood 4 --step 500", "write")
    if contents.is_empty() or kept is [:header, :measured, ..] {
      expect session.exit_code == 0
      expect read_file("table.csv")?.ends_with("\n4.000,95.293,extrapolated\n") == true
    } else {
      expect read_file("table.csv") == contents
      expect session == refusal("the table would overwrite a file that isn't an earlier table")
    }
  })
}

// Ways in which --out can lead to a file, in the survey folder or outside it.
table Route   | out: Str                               | file: Str {
  in_use      | "testdata/surveys/compound.csv"        | "testdata/surveys/compound.csv"
  beside      | "testdata/surveys/weir.csv"            | "testdata/surveys/weir.csv"
  below       | "testdata/surveys/2019/weir.csv"       | "testdata/surveys/2019/weir.csv"
  roundabout  | "./testdata/../testdata/surveys/notes" | "testdata/surveys/notes"
  link        | "link.csv"                             | "testdata/surveys/weir.csv"
  folder_link | "linked/weir.csv"                      | "testdata/surveys/weir.csv"
  outside     | "other.csv"                            | "other.csv"
  link_out    | "latest.csv"                           | "other.csv"
}

fn make_links() {
  write_file("testdata/surveys/2019/notes", "resurveyed after the flood\n")
  main_host().edit_disk(disk => {
    with Fs, Disk, FileInfo, FileControl = edit disk {
      file_details.make_symlink("testdata/surveys/weir.csv", "link.csv")
      file_details.make_symlink("testdata/surveys", "linked")
      file_details.make_symlink("other.csv", "latest.csv")
    }
  })
}

test "no field data is lost, wherever it is and whenever it was put there" (
  route: Route,
  rest: Text,
  is_late: Bool,
) with scenarios {
  // A survey may be damaged or have comments, and a folder may hold notes or gaugings too.
  contents =
    each(other_survey, "# stage,discharge,source\n", exact_gaugings, other_gaugings, "x") + rest
  with_gaugings(exact_gaugings, () => {
    make_links()
    if not is_late { write_file(route.file, contents) }
    session = start_command(compound.arguments("--flood 4 --step 500", out: route.out))
    if is_late {
      expect session.wait_for_exit(1s) is none
      write_file(route.file, contents)
    }

    session.type_text("write\nquit\n")
    exit_code = session.wait_for_exit(1m)
    expect read_file(route.file) == contents and exit_code == 1
  })
}

test "a table can be kept anywhere, and written again" (route: Route) with scenarios {
  if route is :in_use { return }
  is_reserved = each(false, true)
  with_gaugings(exact_gaugings, () => {
    make_links()
    if is_reserved { write_file(route.file, "") }
    for flood in ["3.000", "4.000"] {
      session = compound.run("--flood {flood} --step 500", "write\nwrite\n", out: route.out)
      expect session.exit_code == 0
      expect read_file(route.file)?.lines().last()?.starts_with(flood) == true
    }
  })
}

test "the gaugings are safe whatever they hold, even once they're moved" (route: Route)
    with scenarios {
  like_a_table = "stage,discharge,source\n1,2.5,measured\n2,22.5,measured\n2.5,40,measured\n"
  contents = each(exact_gaugings, like_a_table)
  with_gaugings(contents, () => {
    make_links()
    expect compound.run("--flood 4", "write", out: "gaugings.csv")
      == refusal("the table would overwrite an input")

    session = start_command(compound.arguments("--flood 4 --step 500", out: route.out))
    expect session.wait_for_exit(1s) is none
    main_host().run_function(() => io.rename("gaugings.csv", system.any_path(route.file)))
    session.type_text("write\nquit\n")
    exit_code = session.wait_for_exit(1m)
    expect read_file(route.file) == contents and exit_code == 1
  })
}
