// The file that the table is saved to. No other module may change a file.
import io

pub type Output { pub readonly path: Path, gaugings: Path, survey: Path }

pub data WouldOverwrite {}

WouldOverwrite is Shown {
  fn text(self) -> Text { "the table would overwrite an input" }
}

// Refuses an input straight away, before the hydrographer has spent any time on the model.
pub fn Output.new(path: Path, gaugings: Path, survey: Path) -> Output {
  output = Output { path, gaugings, survey }
  output.refuse_input()
  output
}

// Saves the text, whole or not at all.
pub fn Output.save(self, text: Str) {
  claim never uses files except [files.read, io.save_or_print]
  claim before io.save_or_print(target, _) {
    target is some(path)
      and path == @path
      and io.is_same_file(path, @gaugings) returned false
      and io.is_same_file(path, @survey) returned false
  }

  // A link may have been made since the session began.
  @refuse_input()
  io.save_or_print(@path, add => add(text))
}

fn Output.refuse_input(self) {
  if io.is_same_file(@path, @gaugings) or io.is_same_file(@path, @survey) { fail WouldOverwrite {} }
}
