// These tests run the real main on a simulated machine, where several runs can share the disk.
import extra/tui
import server/scenarios {
  HostProcess, read_file, remove_file, set_disk_fault, start_command, wait, write_file,
}
import ./keyboard { clear_field, down, finish }
import ./main
import ./samples { ask, contradictory, only_if, survey_of, yes_or_no }
import ./survey { Survey }
import ./survey_file

data Run { process: HostProcess }

fn Run.new(path: Str) -> Run {
  process = start_command(path, has_terminal: true)
  wait(1s)
  Run { process }
}

// Returns the screen a moment after these keys, without its borders and with single spaces.
fn Run.press(self, keys: Str) -> Text {
  @process.type_text(keys)
  wait(300ms)
  var pane = tui.Pane.new(80, 24, 0)
  _ = pane.push(@process.terminal_output().bytes)
  pane.frame(0).text().replace("│", " ").replace("┃", " ").words().list().join(" ")
}

// Returns the exit code.
fn Run.quit(self) -> Int? {
  @process.type_text("q")
  @process.wait_for_exit(5s)
}

test "the form isn't saved while a question has a typed skip" with scenarios {
  scenarios.run(main.main, autostart: false, () => {
    write_file("s.json", survey_file.encode(survey_of([
      yes_or_no(1, "Do you smoke? (If no, go to question 3)"),
      ask(2, "How many a day?", [], only_if(1, [1])),
      ask(3, "How old are you?"),
      ask(4, "Where do you live?"),
    ])))

    run = Run("s.json")
    expect run.press("").contains("go to question 3) ! Typed skip: take it out, and use w")
    refusal = "The form wasn't saved: 1 row has a typed skip. It's question 2."
    expect run.press("{down.repeat(4)}[[[s").contains(refusal)
    expect read_file("s.form.txt") is none

    expect not run.press("{down}e{clear_field}Do you smoke?{finish}").contains("Typed skip")
    expect run.press("s").contains("Saved the numbered form")
    form = read_file("s.form.txt") else panic("it was saved")
    expect form.contains("2. Do you smoke?\n     [ ] Yes\n     [ ] No   → Go to question 4\n")

    expect run.press("u").contains("Typed skip")
    expect run.press("s").contains(refusal) and read_file("s.form.txt") == form
  })
}

test "a typed skip stops the preview's s too, even in a question that nobody is asked"
    with scenarios {
  scenarios.run(main.main, autostart: false, () => {
    write_file("s.json", survey_file.encode(contradictory(["Taste", "Price (skip to Q9)"])))

    run = Run("s.json")
    expect run.press("").contains("Nobody can give those answers.")
    expect run.press("ps").contains("1 row has a typed skip. It's question 3.")
    expect read_file("s.form.txt") is none
  })
}

test "a form is saved with words that only resemble a skip" with scenarios {
  scenarios.run(main.main, autostart: false, () => {
    wordings = [
      "Do you go to work by bus?",
      "Do you go to Quebec often?",
      "Did you go to questionnaire training?",
      "Was the cargo to Q4 depots late?",
      "Thinking of question 3, why?",
    ]
    run = Run("s.json")
    for wording in wordings {
      expect not run.press("a{wording}{finish}").contains("Typed skip")
    }

    expect run.press("s").contains("Saved the numbered form")
    expect read_file("s.form.txt") is some(form) and wordings.all(wording => form.contains(wording))
  })
}

const file_with_typed_skips = """
  \{"title": "Travel", "items": [
    \{"heading": "Cars (no car: go to question 4)"},
    \{"question": \{"id": 1, "wording": "Your morning?", "audience": [], "choices": [
      \{"id": 1, "label": "Wake up -> go to work"}, \{"id": 2, "label": "Other"}]}}]}
  """

test "a file that has typed skips opens, with their rows flagged" with scenarios {
  scenarios.run(main.main, autostart: false, () => {
    write_file("s.json", file_with_typed_skips)
    run = Run("s.json")
    expect run.press("").count("Typed skip") == 2
    expect run.press("s").contains(
      "2 rows have typed skips. The first is the heading “Cars (no car: go to question 4)”."
    )
    expect run.press("{down}ds").contains("1 row has a typed skip. It's question 1.")
    expect run.quit() == 0 and read_file("s.form.txt") is none

    reopened = Run("s.json").press("")
    expect reopened.contains("Wake up -> go to work") and not reopened.contains("Cars")
  })
}

fn lettered(letters: Str) -> Text {
  survey_file.encode(survey_of(letters.bytes.map(letter => ask(letter, "{Char(letter)}"))))
}

// Opens A, B, C in two runs. One moves C up and quits, and the other moves C to the top.
fn later_of_two_runs() -> Run {
  write_file("s.json", lettered("ABC"))
  (earlier, later) = (Run("s.json"), Run("s.json"))
  _ = earlier.press("{down.repeat(3)}[")
  expect earlier.quit() == 0
  _ = later.press("{down.repeat(3)}[[")
  later
}

test "work that can't be saved is kept in a copy, however the run ends" with scenarios {
  scenarios.run(main.main, autostart: false, () => {
    run = later_of_two_runs()
    screen = run.press("")
    run.process.signal(each(:kill, :hup))
    wait(1s)
    expect read_file("s.json") == lettered("ACB") and read_file("s.unsaved.json") == lettered("CAB")
    expect screen.starts_with("Changes not saved: ") and screen.contains("kept in s.unsaved.json.")
    expect Run("s.unsaved.json").press("").contains("1. C 2. A 3. B")
  })
}

test "a run keeps one copy, under a free name, and names it at the end" with scenarios {
  scenarios.run(main.main, autostart: false, () => {
    write_file("s.unsaved.json", "someone else's")
    run = later_of_two_runs()
    run.process.type_text("{down.repeat(2)}[")
    expect run.quit() == 1 and read_file("s.json") == lettered("ACB")
    expect read_file("s.unsaved.json") == "someone else's"
    expect read_file("s.2.unsaved.json") == lettered("CBA")
      and read_file("s.3.unsaved.json") is none

    output = run.process.terminal_output()
    expect output.lines().last() is some(message) and message.contains("kept in s.2.unsaved.json")
    expect not output.contains(`"items"`)
  })
}

// Returns the file that the screen says the work is in.
fn Run.keeps_work_in(self) -> Text {
  screen = @press("")
  if not screen.contains("Changes not saved") { return "s.json" }
  (_, some(rest)) = screen.cut_text("kept in ") else panic("no copy is named: {screen}")
  rest.cut(' ').0.trim_suffix(".")
}

fn titled(title: Str) -> Text { survey_file.encode(Survey.blank().with_title(title)) }

// `retitle` is done by each run whose bit is set, at the same moment. The others happen to the file
// that one run's work is in, if that's a copy.
type Step = retitle(runs: u8) | overwrite(run: u8) | remove(run: u8)
type Steps = List<Step> where it.size <= 6

test "each run's work is where its screen says, and nobody else's is overwritten" (steps: Steps)
    with scenarios {
  scenarios.run(main.main, autostart: false, () => {
    runs = List.filled_by(3, _ => Run("s.json"))
    var titles = Map<Int, Text>(), overwritten = List<Text>()
    for number, step in steps {
      match step {
        :retitle(bits) => for at, run in runs {
          if (bits >> at) & 1 == 0 { continue }
          titles[at] = "Step {number}"  // Runs that act together make the same change.
          run.process.type_text("e{clear_field}Step {number}\r")
        }
        :overwrite(at) | :remove(at) => {
          name = runs[at % 3].keeps_work_in()
          if name == "s.json" { continue }
          if step is :remove(_) {
            remove_file(name)
          } else {
            write_file(name, titled("A colleague's"))
            overwritten.push(name)
          }
        }
      }

      wait(1s)
      var names = Set<Text>()
      for at, title in titles {
        name = runs[at].keeps_work_in()
        expect read_file(name) == titled(title) and not names.has(name)
        names.add(name)
      }

      for name in overwritten { expect read_file(name) == titled("A colleague's") }
    }
  })
}

test "once the survey's own file can be saved, the warning goes and the copy stays" with scenarios {
  scenarios.run(main.main, autostart: false, () => {
    run = later_of_two_runs()
    write_file("s.json", lettered("ABC"))
    screen = run.press("")
    expect not screen.contains("Changes not saved") and not screen.contains("unsaved.json")
    _ = run.press("]]")
    expect read_file("s.json") == lettered("ABC") and read_file("s.unsaved.json") == lettered("CAB")

    // A later failure goes to the same copy.
    write_file("s.json", "a colleague's work")
    expect run.press("[").contains("kept in s.unsaved.json.")
    expect read_file("s.unsaved.json") == lettered("ACB")
    remove_file("s.json")
    expect run.quit() == 0 and read_file("s.json") == lettered("ACB")
  })
}

test "a copy that has fallen behind isn't named, and the survey is printed" with scenarios {
  scenarios.run(main.main, autostart: false, () => {
    run = later_of_two_runs()
    set_disk_fault(:full)
    screen = run.press("]]")
    expect screen.contains("Changes not saved") and not screen.contains("unsaved.json")
    expect run.quit() == 1 and read_file("s.unsaved.json") == lettered("CAB")
    expect run.process.terminal_output().replace("\r\n", "\n").contains(lettered("ABC"))
  })
}

test "the copy is in the working folder, wherever the survey is" with scenarios {
  scenarios.run(main.main, autostart: false, () => {
    run = Run("missing/trip.json")
    expect run.press("e{clear_field}Trip\r").contains("kept in trip.unsaved.json.")
    expect read_file("trip.unsaved.json") == titled("Trip")
  })
}

test "a terminal that closes in the middle of a save leaves one copy, with all of the work"
    with scenarios {
  scenarios.run(main.main, autostart: false, () => {
    write_file("s.json", lettered("ABC"))
    run = Run("s.json")
    write_file("s.json", "a colleague's work")
    set_disk_fault(:slow(100ms))
    run.process.type_text("{down}]")
    wait(225ms + 50ms * each(0..10))
    run.process.signal(:hup)
    wait(5s)
    expect read_file("s.unsaved.json") == lettered("BAC") and read_file("s.2.unsaved.json") is none
  })
}
