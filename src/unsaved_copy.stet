// Keeps a run's work in the working folder while the survey's own file can't be saved.
import io
import ./survey { Survey }
import ./survey_file { SurveyFile }

// `saved` is the survey that was last saved in the copy, and is none after a save has failed.
pub type UnsavedCopy {
  stem: Text,
  number: Int = 1,
  file: SurveyFile = SurveyFile(),
  saved: Frozen<Survey>? = none,
}

// The stem of travel.json is "travel". No name is taken until the first save.
pub fn UnsavedCopy.new(stem: Str) -> UnsavedCopy { UnsavedCopy { stem } }

pub fn UnsavedCopy.path(self) -> Path {
  if @number == 1 { "./{@stem}.unsaved.json" } else { "./{@stem}.{@number}.unsaved.json" }
}

// If someone else has changed the copy, it's theirs now, and the work goes under a free name.
pub fn UnsavedCopy.save(edit self, survey: Survey) {
  // This is called at every retry of the survey's own file, and mostly has nothing to write.
  if @saved is some(saved) and saved.value == survey and @file.is_intact(@path()) { return }

  @saved = none
  if not (@file.was_made() and @save_unless_taken(survey)) {
    (@number, @file) = (1, SurveyFile())
    while io.exists(@path()) or not @save_unless_taken(survey) { @number += 1 }
  }

  @saved = Frozen.of(survey)
}

fn UnsavedCopy.save_unless_taken(edit self, survey: Survey) -> Bool {
  @file.save(@path(), survey) catch io.Error { reason: :changed, .. } { return false }
  true
}
