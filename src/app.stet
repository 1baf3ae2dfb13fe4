// The state of the interface. Nothing here knows about the screen or the disk.
import ./outline { Outline, Refusal }
import ./survey { Direction, Survey }

// What came of the last key.
pub type Notice = done(Text) | refused(Text)

pub data App {
  outline: Outline,
  notice: Notice? = none,
  // Why the survey's file is out of date. Unlike a notice, this stays until a save works.
  save_failure: Text? = none,
}

pub fn App.new(take survey: Survey) -> App { App { outline: Outline(survey) } }

pub fn App.move(edit self, direction: Direction) {
  @attempt("Moved.", (edit outline) => outline.move(direction))
}

pub fn App.delete(edit self) {
  @attempt("Deleted. Press u to undo that.", (edit outline) => outline.delete())
}

pub fn App.undo(edit self) { @attempt("Undone.", (edit outline) => outline.undo()) }

pub fn App.redo(edit self) { @attempt("Redone.", (edit outline) => outline.redo()) }

// A change can add a check-back far from the selection, so the notice says when it has.
fn App.attempt(edit self, success: Str, change: fn(edit Outline) fails Refusal) {
  checks_before = @outline.form.check_count()
  change(edit @outline) catch refusal {
    @notice = :refused(refusal.message)
    return
  }

  checks = @outline.form.check_count()
  news = " The form now has {checks.with_noun("check-back", "check-backs")}."
  @notice = :done("{success}{if checks == checks_before { "" } else { news }}")
}
