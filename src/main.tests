// These tests run the real main on a fake terminal. Time is simulated, so waiting takes no time.
import sim
import sockets { FakeSignals }
import system { FakeDisk, FakeEnv, FakeLog, FakeStdin, FakeStdout }
import tasks
import unix { FakeTerminal }
import ./form { Form }
import ./keyboard { change_kind, clear_field, down, finish, interrupt, mark_alone, mark_optional }
import ./samples { car_and_bus, optional_income, short, travel }

with Env = FakeEnv { vars: Map(), arguments: ["travel.json"] },
  Fs, Disk, FileInfo, FileControl = FakeDisk.new(),
  Log = FakeLog.new(),
  Signals = FakeSignals.new(),
  Stdin = FakeStdin { input: [], stays_open: true },
  Stdout, Console = FakeStdout.new(),
  Terminal = FakeTerminal.new()

const swap_sections = "{down}]"

fn saved_survey() -> Survey { survey_file.open("travel.json").1 }

fn swapped() -> Survey { travel().with_moved(0, :down).0 }

test "q quits, and the terminal is put back" {
  // If the q were lost, the program would rightly keep running.
  run_as_written()
  io.save("travel.json", survey_file.encode(travel()))
  Stdin.after(2s, "q")
  expect main() == 0 and Terminal.mode is :normal
  expect Stdout.out.contains("Own a car?")
}

test "Ctrl-C isn't a success" {
  run_as_written()
  Stdin.after(1s, interrupt)
  expect main() == 130
}

test "the terminal is put back after SIGTERM" {
  run_as_written()  // If the signal were lost, the program would rightly keep running.
  Signals.after(1s, :term)
  _ = main()
  expect Terminal.mode is :normal and Signals.exit_signal == :term
}

test "it says so if there's no terminal" {
  Terminal.attached = false
  expect main() == 1 and Log.lines.any(line => line.contains("can't use the terminal"))
}

test "a file that isn't a survey is left alone" {
  run_as_written()
  io.save("travel.json", "shopping list")
  expect main() == 1 and io.read_text("travel.json") == "shopping list"
  expect Log.lines.any(line => line.contains("not a valid survey"))
}

test "a file with a choice that prints like one that stands alone is reported and left alone" {
  run_as_written()
  contents =
    survey_file.encode(car_and_bus()).replace("Bicycle", "None of these (tick this by itself)")
  io.save("travel.json", contents)
  Stdin.after(1s, "q")
  expect main() == 1 and io.read_text("travel.json") == contents
  expect Log.lines.any(line => line.contains("repeats a choice"))
}

test "a file with a question that has one choice is reported by that question's id" {
  run_as_written()
  io.save(
    "travel.json",
    """
      \{"title": "Travel", "items": [\{"question":
        \{"id": 7, "wording": "Agree?", "choices": [\{"id": 1, "label": "Yes"}], "audience": []}}]}
      """,
  )
  expect main() == 1
  expect Log.lines.any(line => line.contains("the question with id 7 has only one choice"))
}

test "a folder in the survey's place is reported" {
  run_as_written()
  io.make_folders("travel.json")
  expect main() == 1 and Log.lines.any(line => line.contains("can't read the survey"))
}

test "the survey has to be named" with Env = FakeEnv { vars: Map(), arguments: [] } {
  expect main() == 2
}

test "a change is saved without being asked" {
  run_as_written()
  io.save("travel.json", survey_file.encode(travel()))
  Stdin.after(1s, swap_sections)
  Stdin.after(9s, "q")
  (exit_code, saved_meanwhile) = tasks.all(
    () => main(),
    () => {
      _ = tasks.sleep(2s)
      saved_survey()
    },
  )
  expect exit_code == 0 and saved_meanwhile == swapped()
  expect io.list_names(".") == ["travel.json"]
}

test "a change at the last moment is saved, however the program is stopped" {
  run_as_written()
  io.save("travel.json", survey_file.encode(travel()))
  Stdin.after(1s, swap_sections)
  match each(0..3) {
    0 => Stdin.after(1010ms, "q")
    1 => Stdin.after(1010ms, interrupt)
    else => Signals.after(1010ms, :term)
  }

  _ = main()
  expect saved_survey() == swapped() and io.list_names(".") == ["travel.json"]
}

test "a survey that can't be saved or copied says so, and is printed at the end" {
  run_as_written()
  io.save("travel.json", survey_file.encode(travel()))
  Fs.free_bytes = 0
  Stdin.after(1s, swap_sections)
  Stdin.after(2s, "q")
  expect main() == 1 and saved_survey() == travel()
  expect Stdout.out.contains("Changes not saved") and not Stdout.out.contains("unsaved.json")
  expect Stdout.out.contains(survey_file.encode(swapped()))
  expect io.list_names(".") == ["travel.json"]
}

test "a save that failed is tried again, with no further key" {
  run_as_written()
  io.save("travel.json", survey_file.encode(travel()))
  room = Fs.free_bytes
  Fs.free_bytes = 0
  Stdin.after(1s, swap_sections)
  Stdin.after(9s, "q")
  (exit_code, saved_meanwhile) = tasks.all(
    () => main(),
    () => {
      _ = tasks.sleep(3s)
      Fs.free_bytes = room
      _ = tasks.sleep(2s)
      saved_survey()
    },
  )
  expect Stdout.out.contains("Changes not saved")
  expect exit_code == 0 and saved_meanwhile == swapped()
}

test "whatever fails, a survey that's taken for saved survives a power cut" {
  io.save("travel.json", survey_file.encode(travel()))
  (file, opened) = survey_file.open("travel.json")
  var state = State {
    app: App(opened),
    file,
    saved: Frozen.of(opened),
    unsaved: UnsavedCopy("travel"),
  }

  state.app.outline.select(1)
  state.app.move(:down)
  simulate(() => state.save("travel.json") catch _ {})

  // A save can fail after it has replaced the file, and then undoing the change needs a save too.
  if each(false, true) { state.app.undo() }
  if state.needs_saving() { state.save("travel.json") }
  Disk.restart(Sim.below(9))
  expect saved_survey() == state.app.outline.form.survey
}

test "what another program writes meanwhile isn't overwritten" {
  run_as_written()
  io.save("travel.json", survey_file.encode(travel()))
  Stdin.after(2s, swap_sections)
  Stdin.after(3s, "q")
  (exit_code, _) = tasks.all(
    () => main(),
    () => {
      _ = tasks.sleep(1s)
      io.save("travel.json", "a colleague's work")
    },
  )
  expect exit_code == 1 and io.read_text("travel.json") == "a colleague's work"
  expect io.read_text("travel.unsaved.json") == survey_file.encode(swapped())
  expect not Stdout.out.contains(survey_file.encode(swapped()))
}

test "the form is named after the survey" {
  expect form_path("2027/travel.json").display() == "./travel.form.txt"
  expect form_path("travel.form.txt").display() == "./travel.form.txt.form.txt"
}

test "s saves the numbered form as it is now, from the outline or the preview" {
  run_as_written()
  io.save("travel.json", survey_file.encode(travel()))
  Stdin.after(1s, "s{swap_sections}{each("s", "ps")}")
  Stdin.after(2s, interrupt)
  _ = main()
  expect io.read_text("travel.form.txt") == paper.text_of(Form(swapped()))
}

test "a “tick all that apply” question gives the same form once the file is opened again" {
  run_as_written()
  Stdin.after(1s, "e{clear_field}Travel\r")
  Stdin.after(
    2s,
    "aHow do you travel?{change_kind}\rCar\rBus\rBicycle\rNone of these{mark_alone}\r\r",
  )
  Stdin.after(3s, "aWhere do you park?\r\rw \raWhich bus?\r\rw{down} \raAny comments?\r\rsq")
  expect main() == 0 and saved_survey() == car_and_bus()
  at_first = io.read_text("travel.form.txt")
  io.remove("travel.form.txt")

  Stdin.after(9s, "sq")
  expect main() == 0 and io.read_text("travel.form.txt") == at_first
  expect at_first == paper.text_of(Form(car_and_bus()))
}

test "an optional question gives the same form once the file is opened again" {
  run_as_written()
  io.save("travel.json", survey_file.encode(short()))
  Stdin.after(1s, "{down}{down}e{mark_optional}{finish}sq")
  expect main() == 0 and saved_survey() == optional_income()
  at_first = io.read_text("travel.form.txt")
  io.remove("travel.form.txt")

  Stdin.after(9s, "sq")
  expect main() == 0 and io.read_text("travel.form.txt") == at_first
  expect at_first == paper.text_of(Form(optional_income()))
}

const readme: [u8] = embed "../README.md"

test "the keys of the README's first survey give the form that it shows" {
  run_as_written()
  Stdin.after(1s, "e{clear_field}Cars\r")
  Stdin.after(2s, "aDo you own a car?\rYes\rNo\r\raWhich make is it?\r\rw \r")
  Stdin.after(3s, "aHow old are you?\r\r[sq")
  expect main() == 0
  indented = io.read_text("travel.form.txt").replace("\n", "\n    ").replace("\n    \n", "\n\n")
  expect indented.starts_with("Cars\n") and readme.contains("    {indented.trim_end()}\n\n")
}

test "it says so if the form can't be saved" {
  run_as_written()
  io.make_folders("travel.form.txt")
  Stdin.after(1s, "s")
  Stdin.after(2s, "q")
  expect main() == 0 and Stdout.out.contains("The form wasn't saved")
  expect not Stdout.out.contains("Saved the")
}
