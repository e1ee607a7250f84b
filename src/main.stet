// kin REGISTER
//
// Browses a family register from anyone's point of view.
import cli
import io
import screen_io { ScreenIo }
import system
import terminal
import extra/term_ui as ui
import ./app { App }
import ./register { Refused, Register }
import ./view

// Browses a register of births, marriages and godparents, and names how people are related.
data Options {
  file: cli.File,  // a CSV file with a row for each person
}

Options is cli.Cli { file as "REGISTER" }

// How long the program has to finish after a signal such as SIGTERM.
const time_to_stop = 5s

// Takes over the terminal, runs the view until it ends, and then puts the terminal back.
fn run_on_screen(take register: Register) -> ui.Ending {
  var state = App.new(register)
  (ending, received) = terminal.full_screen(time_to_stop, screen => with ScreenIo = screen.io() {
    ui.run(edit state, (edit draft, edit provider) => with ui.View = edit provider {
      view.show(edit draft)
    })
  })

  // If a signal stopped the program, it exits by that signal once main has returned.
  if received is some(signal) { Signals.exit_with_signal(signal) }
  ending
}

fn report_problems(refused: Refused) -> u8 {
  for problem in refused.problems {
    Log.line("kin: line {problem.line}: {system.unquoted_line(problem.message)}")
  }

  1
}

fn main() -> u8 {
  options = cli.read<Options>("kin") catch e { return cli.report(e) }
  text = io.read_text(options.file.path()) catch e { return io.report(1, "kin: {e}") }
  register = Register.from_csv(text) catch refused { return report_problems(refused) }
  ending = run_on_screen(register) catch e {
    return io.report(1, "kin: can't use the terminal: {e}")
  }

  match ending {
    :quit => 0
    :interrupted => 130  // as a shell reports Ctrl-C
  }
}
