import codec
import sha256
import system { FakeDisk }
import tasks
import ./samples {
  ask, car_and_bus, commute, mixed_survey, optional_survey, random_survey, survey_of, travel,
  with_and_without_car,
}

with Fs, Disk, FileInfo, FileControl = FakeDisk.new()

const example: [u8] = embed "../examples/travel.json"

fn reason_for(contents: Str) -> Text {
  _ = decode(contents) catch invalid { return invalid.reason }
  "it's valid"
}

test "a survey reads back as it was written" (seed: u64) {
  expect decode(encode(random_survey(seed))) == random_survey(seed)
  expect decode(encode(mixed_survey(seed))) == mixed_survey(seed)
  expect decode(encode(optional_survey(seed))) == optional_survey(seed)
}

test "the example is a survey" { expect decode(example).questions().size == 7 }

test "a survey with one tick at each question is saved with just the fields that it always had" {
  expect json.parse(encode(decode(example))).root().tree() == json.parse(example).root().tree()
}

// The digest is from the program as it was before it had optional questions.
test "a survey with no optional question is saved just as it always was" {
  files = List.filled_by(100, seed => encode(mixed_survey(u64(seed)))).join("")
  expect codec.hex(sha256.sha256(files))
    == "46983c472bc337e11d5d47ce966e6538d3e79ebd13adc79cf5560ad7e672aae2"
}

test "a missing file is a blank survey, and isn't made until it's saved" {
  var (file, survey) = open("travel.json")
  expect survey == Survey.blank() and not io.exists("travel.json")
  file.save("travel.json", travel())
  file.save("travel.json", commute())
  expect open("travel.json").1 == commute()
}

test "a file that was edited by hand gets the same checks as an edit" {
  sound = json.encode(Saved { title: "T", items: commute().items })
  expect reason_for(sound) == "it's valid"
  expect reason_for(sound.replace(`"question":2`, `"question":4`))
    == "the question with id 3 depends on id 4, which isn't above it"
  expect reason_for(sound.replace(`"choices":[1]`, `"choices":[7]`))
    == "the question with id 3 depends on a choice that id 1 lacks"
  expect reason_for(sound.replace(`"id":4`, `"id":1`)) == "two questions have the id 1"
  expect reason_for(sound.replace(`"choices":[1]`, `"choices":[]`)).contains("needs a choice")
  expect reason_for(sound.replace(`"question":2`, `"question":1`)).contains("two conditions on one")
  expect reason_for(sound.replace("Own a", `Own\na`)).contains("must be one line")
  expect reason_for(sound.replace("Own a", "→ Go to a")) == "it's valid"
  expect reason_for(sound.replace(`"T"`, `"T -> go to 2"`)) == "it's valid"
  expect reason_for(sound.replace(`"audience"`, `"audiense"`)).contains("isn't known")
}

test "in a file, only a question with boxes is tick-all, and only that has boxes that stand alone" {
  sound = json.encode(Saved { title: "T", items: car_and_bus().items })
  kind = `"kind":"tick_all_that_apply",`
  expect reason_for(sound) == "it's valid"
  expect reason_for(sound.replace(kind, "")).contains("can't have a choice that stands alone")
  expect reason_for(sound.replace(`bus?",`, `bus?",` + kind)).contains("needs choices to tick")
}

test "a file's conditions have to make sense, and to suit the kind of their question" {
  sound = json.encode(Saved { title: "T", items: with_and_without_car().items })
  expect reason_for(sound) == "it's valid"
  expect reason_for(sound.replace(`"ruled_out":[2]`, `"ruled_out":[1]`)).contains("both pick")
  expect reason_for(sound.replace(`"ruled_out":[2]`, `"ruled_out":[7]`)).contains("id 1 lacks")
  expect reason_for(sound.replace("[1,2]", each("[1]", "[1,1]"))).contains("two or more choices")
  one_tick = sound.replace(`"kind":"tick_all_that_apply",`, "").replace(`,"stands_alone":true`, "")
  expect reason_for(one_tick)
    == "the question with id 2 needs all of some choices, or rules one out, but id 1 takes one tick"
}

test "the second of two runs doesn't overwrite what the first has saved" {
  if each(true, false) { io.save("travel.json", encode(Survey.blank())) }
  var (first, _) = open("travel.json")
  var (second, _) = open("travel.json")
  first.save("travel.json", travel())
  expect second.save("travel.json", commute()) fails io.Error { reason: :changed, .. }
  expect open("travel.json").1 == travel()
}

fn is_saved_by(take file: SurveyFile, survey: Survey) -> Bool {
  file.save("travel.json", survey) catch io.Error { reason: :changed, .. } { return false }
  true
}

test "of two runs that save at the same moment, one is saved and the other is told" {
  if each(true, false) { io.save("travel.json", encode(Survey.blank())) }
  (file, _) = open("travel.json")
  simulate(only: [], () => {
    (first, second) =
      tasks.all(() => is_saved_by(file, travel()), () => is_saved_by(file, commute()))
    expect first != second
    expect open("travel.json").1 == if first { travel() } else { commute() }
  })
}

test "a run doesn't take another's save for one of its own that failed" {
  var (first, _) = open("travel.json")
  var (second, _) = open("travel.json")
  Fs.free_bytes = 0
  expect first.save("travel.json", travel()) fails io.Error { reason: :full, .. }
  Fs.free_bytes = 1_000_000
  second.save("travel.json", travel())
  expect first.save("travel.json", commute()) fails io.Error { reason: :changed, .. }
}

data Attempt { is_first_run: Bool, is_travel: Bool, is_disk_full: Bool }

test "a run saves over just what it last saw in the file" (attempts: List<Attempt>) {
  var files = List.filled(2, open("travel.json").0), last_seen = List.filled(2, Survey.blank())
  for attempt in attempts {
    run = if attempt.is_first_run { 0 } else { 1 }
    survey = if attempt.is_travel { travel() } else { commute() }
    before = open("travel.json").1
    Fs.free_bytes = if attempt.is_disk_full { 0 } else { 1_000_000 }
    _ = files[run].save("travel.json", survey) catch _ {}

    may_save = before == last_seen[run] and not attempt.is_disk_full
    if may_save { last_seen[run] = survey }
    expect open("travel.json").1 == if may_save { survey } else { before }
  }
}

test "a failed save leaves a whole survey, and doesn't stop the next one" {
  io.save("travel.json", encode(travel()))
  var (file, _) = open("travel.json")
  var was_saved = true
  simulate(() => file.save("travel.json", commute()) catch _ { was_saved = false })
  found = open("travel.json").1
  expect found == commute() or (found == travel() and not was_saved)

  file.save("travel.json", Survey.blank())
  expect open("travel.json").1 == Survey.blank()
}

test "a file can't have two choices that would print alike" {
  sound = encode(survey_of([ask(1, "Agree?", ["Yes", "a b", "No"])]))
  expect reason_for(sound.replace(`"No"`, each(`"Yes "`, `"a  b"`, `"a\u00a0b"`)))
    == "the question with id 1 repeats a choice"
}

test "spare spaces in a file are dropped, as they are when they're typed" {
  spaced = encode(travel()).replace("Travel", " Travel").replace("Cars", "Cars ")
  expect decode(spaced.replace("Own a", "Own  a").replace("Diesel", "Diesel ")) == travel()
}

test "a file with wording that can't be seen still opens" {
  unseen = survey_of([ask(1, "\u{200b}", ["Yes", "\u{200b}"])])
  expect decode(encode(unseen)) == unseen
}

const phrases: List<Text> = [
  "go to", "Skip to", "->", "→", ">>", "question", "Q7", "3", "the end", "CHECK A.", "[ ]", "work",
]

test "what the wording says never stops a file from opening" (seed: u64, picks: List<u8>) {
  said = picks.map(pick => " {phrases[pick % phrases.size]}").join("")
  var contents = encode(random_survey(seed))
  for word in ["Travel", "Part", "Topic", "Red", "Green"] {
    contents = contents.replace(word, word + said)
  }

  expect encode(decode(contents)) == contents
}
