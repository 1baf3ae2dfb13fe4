// skipbuilder SURVEY
//
// Edits the survey in that file on the whole terminal, until the user quits. Each change is saved
// a moment after it's made, and the numbered form when the user asks.
import cli
import io
import screen_io { ScreenIo }
import terminal
import extra/term_ui as ui
import ./app { App, SaveFailure }
import ./paper
import ./survey { Survey }
import ./survey_file { SurveyFile }
import ./typed_skips { is_free_of_typed_skips }
import ./unsaved_copy { UnsavedCopy }
import ./view

// Nothing gets past the claims on these two functions by writing a file in some other way.
claim never uses files except [files.read, save_form, SurveyFile.save]

// Arranges a paper survey, and works out its go-to instructions. SURVEY is the file that it's kept
// in, such as travel.json, which needn't exist yet. Its numbered form is saved in the working
// folder, as travel.form.txt. If SURVEY can't be saved, the work is kept there too, as
// travel.unsaved.json.
data Options { survey: cli.File }

Options is cli.Cli { survey as "SURVEY" }

// How long the program has to finish after a signal such as SIGTERM.
const time_to_stop = 5s

const save_interval = 250ms

// `saved` is the survey that the file is known to hold, and is none after a save has failed.
data State { app: App, file: SurveyFile, saved: Frozen<Survey>?, unsaved: UnsavedCopy }

fn State.needs_saving(self) -> Bool {
  not (@saved is some(saved) and saved.value == @app.outline.form.survey)
}

fn State.save(edit self, path: Path) {
  survey = @app.outline.form.survey
  @saved = none
  @file.save(path, survey)
  @saved = Frozen.of(survey)
}

// Returns the copy's name, or none if it can't be written either.
fn State.save_copy(edit self) -> Text? {
  @unsaved.save(@app.outline.form.survey) catch _ { return none }
  name_of(@unsaved.path())
}

// Editing goes on after a failure, and the save is tried again.
fn autosave(edit state: State, path: Path) {
  if state.needs_saving() and ui.every("save", save_interval) {
    state.app.save_failure = none
    state.save(path) catch e {
      state.app.save_failure = SaveFailure { reason: "{e}", copy_name: state.save_copy() }
    }
  }
}

// What the files that go in the working folder are named after.
fn stem_of(survey_path: Str) -> Str {
  name = survey_path.split('/').last() else survey_path
  name.trim_suffix(".json")
}

// This is never the survey's own name, so the form can't be saved over it.
fn form_path(survey_path: Str) -> Path { "./{stem_of(survey_path)}.form.txt" }

fn name_of(in_working_folder: Path) -> Text { in_working_folder.display().trim_prefix("./") }

fn save_form(edit app: App, path: Path) {
  // No form that's saved has a typed skip in it, and any other form is let through.
  spec form = old app.outline.form.value
  claim before io.save(_, contents, _) {
    is_free_of_typed_skips(form.survey) and contents == paper.text_of(form).bytes
  }

  claim if is_free_of_typed_skips(form.survey) { io.save called }
  claim never uses files except [io.save]

  if app.outline.form_refusal() is some(refusal) {
    app.notice = :refused("The form wasn't saved: {refusal.message}")
    return
  }

  app.notice = :done("Saved the numbered form as {name_of(path)}.")
  io.save(path, paper.text_of(app.outline.form)) catch e {
    app.notice = :refused("The form wasn't saved: {e}")
  }
}

// Takes over the terminal, runs the view until it ends, and then puts the terminal back.
fn run_on_screen(edit state: State, path: Path) -> ui.Ending {
  (ending, received) = terminal.full_screen(time_to_stop, screen => with ScreenIo = screen.io() {
    ui.run(edit state, (edit draft, edit provider) => with ui.View = edit provider {
      view.show(edit draft.app, (edit app) => save_form(edit app, form_path(path.display())))
      autosave(edit draft, path)
    })
  })

  // If a signal stopped the program, it exits by that signal once main has returned.
  if received is some(signal) { Signals.exit_with_signal(signal) }
  ending
}

fn main() -> u8 {
  options = cli.read<Options>("skipbuilder") catch e { return cli.report(e) }
  path = options.survey.path()
  (file, survey) = survey_file.open(path) catch e {
    return match e {
      io.Error(error) => io.report(1, "skipbuilder: can't read the survey: {error}")
      survey_file.Invalid(invalid) =>
        io.report(1, "skipbuilder: not a valid survey: {invalid.reason}")
    }
  }

  unsaved = UnsavedCopy(stem_of(path.display()))
  var state = State { app: App(survey), file, saved: Frozen.of(survey), unsaved }
  exit_code: u8 = match run_on_screen(edit state, path) {
    :quit => 0
    :interrupted => 130  // as a shell reports Ctrl-C
  } catch e {
    io.report(1, "skipbuilder: can't use the terminal: {e}")
  }

  // The work is kept however the screen ended.
  if state.needs_saving() {
    state.save(path) catch e {
      if state.save_copy() is some(name) {
        return io.report(1, "skipbuilder: your work is kept in {name}, as the save failed: {e}")
      }

      Console.print(survey_file.encode(state.app.outline.form.survey))
      return io.report(1, "skipbuilder: can't save the survey, so it's printed above: {e}")
    }
  }

  exit_code
}
