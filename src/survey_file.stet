// Keeps a survey in a JSON file.
import file_changes
import io
import json { Json }
import ./survey { Choice, Fault, Item, Question, Survey }
import ./wording { Wording, wording_of }

// What a file holds. It's only a Survey once it has passed the same checks as an edit.
data Saved { title: Wording, items: List<Item> }

Saved is Json { is_saved = true }

pub data Invalid { reason: Text }

// The contents that this run may have left in the file. There are several after a save has failed
// too late to stop the new ones.
pub type SurveyFile { own_contents: List<List<u8>> }

// A file that doesn't exist yet.
pub fn SurveyFile.new() -> SurveyFile { SurveyFile { own_contents: [] } }

pub fn SurveyFile.was_made(self) -> Bool { not @own_contents.is_empty() }

// Whether the file is still there, with what this run left in it.
pub fn SurveyFile.is_intact(self, path: Path) -> Bool {
  look_again(path).bytes is some(found) and @own_contents.has(found)
}

// A file that doesn't exist yet has an empty survey.
pub fn open(path: Path) -> (SurveyFile, Survey) {
  contents = file_changes.snapshot(path).bytes else return (SurveyFile(), Survey.blank())
  (SurveyFile { own_contents: [contents] }, decode(contents))
}

// Fails with `:changed`, and leaves the file alone, if something else has written to it.
pub fn SurveyFile.save(edit self, path: Path, survey: Survey) {
  claim never uses files except [files.read, file_changes.Snapshot.replace_if_unchanged]
  claim before file_changes.Snapshot.replace_if_unchanged(seen, _, _, _) {
    if seen.bytes is some(found) { (old @own_contents).has(found) }
  }

  snapshot = look_again(path)
  if snapshot.bytes is some(found) and not @own_contents.has(found) {
    fail io.error(path, :changed)
  }

  contents = encode(survey).into_bytes()
  snapshot.replace_if_unchanged(path, contents) catch e {
    // Another run may save the same contents, so they're only this one's if it got them there.
    if e.reason is not :changed and may_hold(path, contents) { @own_contents.push_unique(contents) }
    fail e
  }

  @own_contents = [contents]
}

fn may_hold(path: Path, contents: [u8]) -> Bool {
  snapshot = look_again(path) catch _ { return true }
  snapshot.bytes is some(found) and found == contents
}

// Reading a named pipe would wait for a writer, and hold up the screen and the copy.
fn look_again(path: Path) -> file_changes.Snapshot {
  if io.stat(path) is some(stat) and stat.kind is not (:file | :folder) {
    fail io.error(path, :not_file)
  }

  file_changes.snapshot(path)
}

pub fn encode(survey: Survey) -> Text {
  json.pretty(json.encode(Saved { title: survey.title, items: survey.items })) + "\n"
}

fn decode(contents: [u8]) -> Survey {
  saved = json.decode_saved<Saved>(contents) catch e { fail Invalid { reason: "{e}" } }
  items = saved.items.map(item => tidied_item(item))
  Survey(tidied(saved.title), items) catch fault { fail Invalid { reason: explain(fault) } }
}

fn tidied_item(item: Item) -> Item {
  match item {
    :heading(title) => :heading(tidied(title))
    :question(question) => :question(Question {
      ..question,
      wording: tidied(question.wording),
      choices: question.choices.map(choice => Choice { ..choice, label: tidied(choice.label) }),
    })
  }
}

// Wording that can't be seen is kept, so that the file opens and the designer can retype it.
fn tidied(wording: Wording) -> Wording { wording_of(wording) else wording }

// These name ids, which are what someone who is mending the file will see there.
fn explain(fault: Fault) -> Text {
  match fault {
    :repeated_id(question) => "two questions have the id {Int(question.id)}"
    :single_choice(question) => "the question with id {Int(question.id)} has only one choice"
    :repeated_choice(question) => "the question with id {Int(question.id)} repeats a choice"
    :decider_not_above(question, decider) =>
      "the question with id {Int(question.id)} depends on id {Int(decider)}, which isn't above it"
    :missing_choice(question, decider) =>
      "the question with id {Int(question.id)} depends on a choice that id {Int(decider)} lacks"
    :decider_takes_one_tick(question, decider) =>
      "the question with id {Int(question.id)} needs all of some choices, or rules one out, but id "
        + "{Int(decider)} takes one tick"
  }
}
