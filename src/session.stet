// Carries out commands from standard input while the model stays open.
import io
import ./commands { Command, Mistake }
import ./figures { Figures }
import ./output { Output }
import ./stage_table { Step }
import ./trial { Trial, UpperCount }

// How the saved table stands to the model and the rating.
pub table TableState | warning: Str? {
  unwritten          | "no table was written: the write command does that"
  outdated           | "the model has changed since the table was written"
  current            | none
}

pub data Session {
  trial: Trial,
  is_rating_given: Bool,
  upper: UpperCount,
  step: Step,
  figures: Figures?,
  out: Output,
  table_state: TableState = :unwritten,
}

pub data BadLine { line_number: Int, reason: Text }

BadLine is Shown {
  fn text(self) -> Text { "line {@line_number}: {@reason}" }
}

// At a terminal, a command that fails is reported and can be typed again. From a script it ends
// the session, since the later commands would run with the wrong settings.
pub fn Session.run(edit self) {
  is_interactive = Terminal.is_terminal(:input)
  io.write_stdout(@trial.summary() + @trial.comparison(@upper))
  if is_interactive { io.write_stdout("\n{commands.help}") }

  var input = io.stdin(), line_number = 0
  loop {
    if is_interactive { io.write_stdout("> ") }
    line = input.read_line() else break
    line_number += 1
    reply = {
      command = commands.parse(line) else continue
      @carry_out(command) else break
    } catch e {
      if not is_interactive { fail BadLine { line_number, reason: "{e}" } }
      io.print_error("{e}")
      continue
    }

    io.write_stdout("\n{reply}")
  }

  if @table_state.warning is some(warning) { warn(warning) }
}

// Returns the reply, or none if the session is over.
fn Session.carry_out(edit self, command: Command) -> Text? {
  claim if command is not :write { Output.save never called }

  // Only `breaks` changes the rating, and not if it fails or the rating was given.
  claim if command is not :breaks(_) or fails or old @is_rating_given {
    identical(@trial.rating, old @trial.rating)
  }

  match command {
    :slope(slope) => {
      @trial.model.set_slope(slope)
      @note_change()
    }
    :roughness(zone, roughness) => {
      if not @trial.model.set_roughness(zone, roughness) { fail Mistake.unknown_zone(zone) }
      @note_change()
    }
    :breaks(breaks) => {
      if @is_rating_given { fail Mistake.rating_is_given }
      reply = @trial.refit(breaks)
      @note_change()
      return reply
    }
    :compare => {}
    :write => return @write()
    :help => return commands.help
    :quit => return none
  }

  @trial.comparison(@upper)
}

fn Session.note_change(edit self) {
  if @table_state is :current { @table_state = :outdated }
}

// Saves the table, and returns the report on it.
fn Session.write(edit self) -> Text {
  // What's saved and what's reported come from one extension, which is made now.
  claim Trial.extend.calls.size <= 1
  claim before Output.save(_, text) {
    any Trial.extend(_, step, figures) returned extended {
      step == old @step and figures == old @figures and text == extended.stage_table.to_csv()
    }
  }

  claim before Trial.report(_, reported) {
    any Trial.extend(_, _, _) returned extended { identical(reported, extended) }
  }

  // It only reports a table that has been saved.
  claim if succeeds {
    Output.save returned _ and any Trial.report(_, _) returned report { result.ends_with(report) }
  }

  extended = @trial.extend(@step, @figures)
  peak = @trial.peak_below_join()
  @out.save(extended.stage_table.to_csv())
  @table_state = :current
  if peak is some(stage) {
    warn(
      "the model's discharge at the highest gauging is below that at {stage} m, so the extension may be too high"
    )
  }

  if extended.curve.held_range() is some((first, last)) {
    warn(
      "the model's discharge falls between {first} m and {last} m, so the table is held level where it does"
    )
  }

  rows = extended.stage_table.rows.size.with_noun("row", "rows")
  "wrote {rows} to {@out.path}\n{@trial.report(extended)}"
}

fn warn(message: Str) { io.print_error("warning: {message}") }
