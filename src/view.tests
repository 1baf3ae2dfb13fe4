import random
import ./app { Mode, Naming }
import ./form { Form }
import ./keyboard {
  Desk, backspace, change_kind, clear_field, down, escape, finish, home, mark_alone, mark_optional,
  page_down, shift_down, shift_up, tab, up,
}
import ./paper
import ./samples {
  ask, birthplaces, consent, only_if, optional, survey_of, tick_all, travel, varied_survey,
  with_and_without_car,
}
import ./survey { Question, Survey }

const keys = [
  up,
  down,
  down,
  down,
  "\r",
  "\r",
  "\r",
  escape,
  tab,
  backspace,
  finish,
  clear_field,
  change_kind,
  mark_alone,
  mark_optional,
  shift_up,
  shift_down,
  " ",
  "[",
  "]",
  "a",
  "b",
  "c",
  "d",
  "e",
  "g",
  "m",
  "n",
  "p",
  "r",
  "t",
  "u",
  "v",
  "w",
  "w",
  "é",
]

// Single keys seldom get to the end of an editor, so these do. Each begins at the outline.
const phrases: List<List<Text>> = [
  ["a", "é", finish],
  ["a", "é", "\r", "c", "\r", "d", finish],
  ["e", "é", finish],
  ["e", "\r", clear_field, finish],
  ["e", "\r", shift_down, finish],
  ["e", change_kind, finish],
  ["e", "\r", mark_alone, finish],
  ["e", mark_optional, finish],
  ["n", "é", "\r"],
  ["w", " ", "\r"],
  ["w", "m", " ", down, " ", down, "r", "\r"],
  ["w", "a", up, " ", "\r"],
  [down, down, "]", "d"],
  ["u", "u", "r"],
]

type Change = moved | deleted | undone | redone | titled | added | edited | audience_chosen

// Expects `after` to differ from `before` by just what the key was for, and returns what that was.
// `row` was selected when the outline last had the keys.
fn expect_one_change(before: Survey, after: Survey, mode: Mode, row: Size, key: Str) -> Change {
  (was, now) = (before.items, after.items)
  if mode is :naming(Naming { named: :survey, .. }) {
    expect now == was
    return :titled
  }

  expect after.title == before.title
  if mode is :outline and key == "d" {
    expect now == was[..row - 1] + was[row..]
    return :deleted
  }

  if mode is :outline {
    expect ["[", "]", shift_up, shift_down].has(key) and now.size == was.size
    expect was.all(item => now.count(other => other == item) == was.count(other => other == item))
    return :moved
  }

  if now.size > was.size {
    expect now[..row] + now[row + 1..] == was
    expect match now[row] {
      :heading(_) => mode is :naming(Naming { named: :new_section, .. })
      :question(added) => mode is :question(draft) and draft.is_new and added.audience.is_empty()
    }

    return :added
  }

  expect now[..row - 1] == was[..row - 1] and now[row..] == was[row..]
  (:question(earlier), :question(later)) = (was[row - 1], now[row - 1]) else {
    expect mode is :naming(Naming { named: :section, .. })
    expect was[row - 1] is :heading(_) and now[row - 1] is :heading(_)
    return :titled
  }

  if mode is :audience(_) {
    expect later == Question { ..earlier, audience: later.audience }
    return :audience_chosen
  }

  // Other questions' conditions name these ids. The keys can't type a sample's label afresh, so one
  // that's still there is the same choice.
  expect mode is :question(_) and later.id == earlier.id and later.audience == earlier.audience
  for choice in later.choices {
    if ["Red", "Green", "Blue"].find(choice.label) is some(at) { expect Int(choice.id) == at + 1 }
  }

  :edited
}

// Presses keys and phrases at random, checks each one, and returns the changes that they made.
fn press_at_random(seed: u64) -> List<Change> {
  var rng = random.new(seed), script = List<Text>()
  for _ in 0..100 {
    script.push(keys[rng.below(keys.size)])
    if rng.below(8) == 0 { script.append([escape] + phrases[rng.below(phrases.size)]) }
  }

  sample = varied_survey(seed, has_tick_alls: seed % 2 == 1, has_optionals: seed % 3 == 0)
  var desk = Desk(sample), changes = List<Change>(), row: Size = 0
  var past = List<Survey>(), future = List<Survey>()
  for key in script {
    before = copy desk.app
    survey = before.outline.form.survey
    if before.mode is :outline { row = before.outline.selected }
    _ = desk.press(key)
    outline = desk.app.outline
    expect outline.selected < outline.row_count()
    expect outline.form.value == Form(outline.form.survey)

    if before.mode is :outline and key == "u" and past.pop() is some(earlier) {
      expect outline.form.survey == earlier
      future.push(survey)
      changes.push(:undone)
    } else if before.mode is :outline and key == "r" and future.pop() is some(later) {
      expect outline.form.survey == later
      past.push(survey)
      changes.push(:redone)
    } else if outline.form.survey != survey {
      changes.push(expect_one_change(survey, outline.form.survey, before.mode, row, key))
      past.push(survey)
      future.clear()
    }
  }

  changes
}

test "whatever is pressed, nothing panics, and only what the key was for changes" (seed: u64) {
  _ = press_at_random(seed)
}

test "the random keys make every kind of change" {
  var changes = List<Change>()
  for seed in 0..15 { changes.append(press_at_random(u64(seed))) }
  for kind in Change.all { expect changes.count(change => change == kind) >= 5 }
}

test "every screen can be drawn at any size" (columns: u8, rows: u8) {
  var desk = Desk(each(travel(), with_and_without_car(), consent(38)))
  desk.session.resize((Int(columns), Int(rows)))
  for step in [
    "",
    down.repeat(3),
    "v",
    escape,
    "w",
    escape,
    "e",
    escape,
    "n",
    escape,
    "t\r",
    escape,
    "p",
  ] {
    _ = desk.press(step)
  }

  expect desk.app.mode is :preview(_)
}

// Terminals that someone might really work in, and a question of any length.
type Columns = Int where 50 <= it <= 120
type Rows = Int where 20 <= it <= 50
type ChoiceCount = Size where 2 <= it <= 200

// Returns every word that's on the screen after these keys, or on the way down from there.
fn words_in_reach(edit desk: Desk, opening: Str) -> Set<Text> {
  var words = Set<Text>(), screen = desk.press(opening)
  loop {
    for word in screen.words() { words.add(word) }
    earlier = replace(edit screen, desk.press(down.repeat(8)))
    if screen == earlier { return words }
  }
}

fn has_every_word(words: Set<Text>, text: Str) -> Bool {
  text.words().all(word => word.starts_with("___") or words.has(word))
}

test "every word of the form, and of a question's row, can be brought into sight" (
  columns: Columns,
  rows: Rows,
  count: ChoiceCount,
) {
  var desk = Desk(birthplaces(count))
  desk.session.resize((columns, rows))
  expect has_every_word(words_in_reach(edit desk, "p"), paper.text_of(desk.app.outline.form))

  labels = List.filled_by(count, at => "Country{at + 1}")
  first = words_in_reach(edit desk, "{escape}{down}v")
  expect has_every_word(first, "{labels.join(" ")} If “Country1”, go to the end.")
  second = words_in_reach(edit desk, "{escape}{down}v")
  expect has_every_word(second, "“{labels[1..].join("” or “")}” at question 1")
}

test "the choice that the keys are working on is in sight, and so are the keys" (
  columns: Columns,
  rows: Rows,
  count: ChoiceCount,
  steps: u8,
) {
  var desk = Desk(birthplaces(count))
  desk.session.resize((columns, rows))
  moves = steps % min(count - 1, 16)
  dialog = desk.press("{down}e{each("", mark_optional)}\r{shift_down.repeat(moves)}")
  expect dialog.contains("[ ] Country1 ") and dialog.contains("Esc\u{a0}cancel")

  // This adds up to four more groups, and goes on to one of them.
  ticking = desk.press(
    "{escape}{down}w{"a ".repeat(steps % 5)}{"g".repeat(steps % 3)}{home}{down.repeat(moves)}"
  )
  expect ticking.contains("] Country{moves + 1} ") and ticking.contains("Esc\u{a0}cancel")
  expect ticking.contains("▸")
}

// Anything from one word to several screens.
type WordCount = Size where 1 <= it <= 600

fn numbered_words(stem: Str, count: Size) -> Text {
  List.filled_by(count, at => "{stem}{at}").join(" ")
}

// Its first question has four boxes, of which the first and the third may be long.
fn wordy(wording: Str, label: Str, has_notes: Bool) -> Survey {
  labels = ["Box0 {label}", "Box1", "Box2 {label}", "Box3"]
  offered = labels.map(each => each[..])
  survey_of([
    if has_notes { optional(tick_all(1, wording, offered)) } else { ask(1, wording, offered) },
    ask(2, wording, [], only_if(1, [1])),
  ])
}

test "the selected box is in sight, however long the wording is" (
  columns: Columns,
  rows: Rows,
  wording_size: WordCount,
  label_size: WordCount,
  has_notes: Bool,
) {
  label = numbered_words("label", each(1, label_size))
  var desk = Desk(wordy(numbered_words("word", wording_size), label, has_notes))
  desk.session.resize((columns, rows))

  // The last key of each is refused at a question with one tick, which takes a row for the notice.
  for opening in ["{down}{down}wmm", "{escape}t{if has_notes { "\r" } else { "b" }}"] {
    expect desk.selection_after(opening).contains("] Box0")
    for box in 1..4 { expect desk.selection_after(down).contains("] Box{box}") }
    for box in reverse 0..3 { expect desk.selection_after(up).contains("] Box{box}") }
    expect desk.press("").contains("Esc\u{a0}")
  }
}

test "every word of a question can be read in the walk-through, by keys that it lists" (
  columns: Columns,
  rows: Rows,
  wording_size: WordCount,
  label_size: WordCount,
  has_notes: Bool,
) {
  wording = numbered_words("word", wording_size)
  label = numbered_words("label", each(1, label_size))
  var desk = Desk(wordy(wording, label, has_notes))
  desk.session.resize((columns, rows))
  var words = Set<Text>(), screen = desk.press("t")
  loop {
    for word in screen.words() { words.add(word) }
    expect desk.selection_after("").contains("] Box0")
    if not screen.contains("PgDn") { break }
    if replace(edit screen, desk.press(page_down)) == screen { break }
  }

  expect has_every_word(words, "{wording} {label}")
  expect screen.contains("Tick all that apply. You may leave this blank.") == has_notes
}
