// skipbuilder SURVEY
//
// Edits the survey in that file on the whole terminal, until the user quits.
import cli
import io
import screen_io { ScreenIo }
import terminal
import extra/term_ui as ui
import ./app { App }
import ./survey_file
import ./view

// Arranges a paper survey, and works out its go-to instructions. SURVEY is the file that it's kept
// in, such as travel.json, which needn't exist yet.
data Options { survey: cli.File }

Options is cli.Cli { survey as "SURVEY" }

// How long the program has to finish after a signal such as SIGTERM.
const time_to_stop = 5s

// Takes over the terminal, runs the view until it ends, and then puts the terminal back.
fn run_on_screen(edit app: App) -> ui.Ending {
  (ending, received) = terminal.full_screen(time_to_stop, screen => with ScreenIo = screen.io() {
    ui.run(edit app, (edit draft, edit provider) => with ui.View = edit provider {
      view.show(edit draft)
    })
  })

  // If a signal stopped the program, it exits by that signal once main has returned.
  if received is some(signal) { Signals.exit_with_signal(signal) }
  ending
}

fn main() -> u8 {
  options = cli.read<Options>("skipbuilder") catch e { return cli.report(e) }
  (_, survey) = survey_file.open(options.survey.path()) catch e {
    return match e {
      io.Error(error) => io.report(1, "skipbuilder: can't read the survey: {error}")
      survey_file.Invalid(invalid) =>
        io.report(1, "skipbuilder: not a valid survey: {invalid.reason}")
    }
  }

  var app = App(survey)
  ending = run_on_screen(edit app) catch e {
    return io.report(1, "skipbuilder: can't use the terminal: {e}")
  }

  match ending {
    :quit => 0
    :interrupted => 130  // as a shell reports Ctrl-C
  }
}
