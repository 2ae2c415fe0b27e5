// The file that the table is saved to. No other module may change a file.
import io
import ./stage_table { column_names }

pub type Output {
  pub readonly path: Path,
  gaugings: Path,
  survey: Path,
  // Gaugings can look like a table, so their file is held open, to know it again if it's moved.
  gaugings_file: io.File,
}

pub table WouldOverwrite | what: Str {
  input                  | "an input"
  other_data             | "a file that isn't an earlier table"
  unreadable             | "a file that can't be read"
}

WouldOverwrite is Shown {
  fn text(self) -> Text { "the table would overwrite {@what}" }
}

// Checks the path straight away, before the hydrographer has spent any time on the model.
pub fn Output.new(path: Path, gaugings: Path, survey: Path) -> Output {
  output = Output { path, gaugings, survey, gaugings_file: io.open(gaugings) }
  output.refuse_overwrite()
  output
}

// Saves the text, whole or not at all.
pub fn Output.save(self, text: Str) {
  claim never uses files except [files.read, io.save_or_print]
  claim before io.save_or_print(target, _) {
    target is some(path)
      and path == @path
      and io.is_same_file(path, @gaugings) returned false
      and io.is_same_file(path, @survey) returned false
      and leads_to(path, _) returned false
      and (has_data_to_lose(path) returned false or is_earlier_table(path) returned true)
  }

  // A link or a file may have been made or moved since the session began.
  @refuse_overwrite()
  io.save_or_print(@path, add => add(text))
}

fn Output.refuse_overwrite(self) {
  if io.is_same_file(@path, @gaugings)
      or io.is_same_file(@path, @survey)
      or leads_to(@path, @gaugings_file) {
    fail WouldOverwrite.input
  }

  if has_data_to_lose(@path) and not is_earlier_table(@path) { fail WouldOverwrite.other_data }
}

fn leads_to(path: Path, file: io.File) -> Bool {
  io.stat(path) is some(stat) and stat.is_same_file(file.stat())
}

// A table is added to these streams, so it replaces nothing even if they're redirected to a file.
const stream_names: List<Text> = [
  "/dev/stdout", "/dev/stderr", "/dev/fd/1", "/dev/fd/2", "/proc/self/fd/1", "/proc/self/fd/2",
]

// Returns true if saving to the path would replace an ordinary file that isn't empty.
fn has_data_to_lose(path: Path) -> Bool {
  if stream_names.has(path.display()) { return false }
  io.stat(path) is some(stat) and stat.kind is :file and stat.size > 0
}

// The header isn't enough, since gaugings can have the same one. A table's first row is at the
// lowest gauging, so it's always measured.
fn is_earlier_table(path: Path) -> Bool {
  header = column_names.join(",")
  var lines = io.reader(path) catch io.Error { reason: :denied, .. } {
    fail WouldOverwrite.unreadable
  }

  // Any file may be there, so don't read all of one that has no line breaks.
  first = lines.read_line("\u{feff}{header}\r\n".size) catch io.Error { reason: :too_large, .. } {
    return false
  }

  first == header.bytes and lines.read_line()?.ends_with(",measured") == true
}
