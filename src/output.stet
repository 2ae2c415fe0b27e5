// The file that the table is saved to. No other module may change a file.
import io
import ./stage_table { column_names }

pub type Output { pub readonly path: Path, gaugings: Path, surveys: Path, survey: Path }

pub table WouldOverwrite | what: Str {
  input                  | "an input"
  field_data             | "another file in the survey folder"
}

WouldOverwrite is Shown {
  fn text(self) -> Text { "the table would overwrite {@what}" }
}

// Refuses an input straight away, before the hydrographer has spent any time on the model.
pub fn Output.new(path: Path, gaugings: Path, surveys: Path, section: Str) -> Output {
  output = Output { path, gaugings, surveys, survey: "{surveys}/{section}" }
  output.refuse_input()
  output
}

// Saves the text, whole or not at all.
pub fn Output.save(self, text: Str) {
  claim never uses files except [files.read, io.save_or_print]
  claim before io.save_or_print(target, _) {
    target is some(path)
      and path == @path
      and io.is_same_file(path, @gaugings) returned false
      and io.is_same_file(path, @survey) returned false
      and (has_data_in(path, @surveys) returned false or is_stage_table(path) returned true)
  }

  // A link or a file may have been made since the session began.
  @refuse_input()
  io.save_or_print(@path, add => add(text))
}

fn Output.refuse_input(self) {
  if io.is_same_file(@path, @gaugings) or io.is_same_file(@path, @survey) {
    fail WouldOverwrite.input
  }

  if has_data_in(@path, @surveys) and not is_stage_table(@path) { fail WouldOverwrite.field_data }
}

// Returns true if the path leads to a file that isn't empty, in the folder or below it.
fn has_data_in(path: Path, folder: Path) -> Bool {
  // `is_within` is denied for a pipe, or if the folder has been moved since the survey was read.
  stat = io.stat(path) else return false
  stat.kind is :file and stat.size > 0 and io.exists(folder) and io.is_within(path, folder)
}

fn is_stage_table(path: Path) -> Bool {
  header = "{column_names.join(",")}\n"
  io.open(path).read_exact(0, header.size) is some(start) and start == header.bytes
}
