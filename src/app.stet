// The state of the interface. Nothing here knows about the screen or the disk.
import ./outline { Outline }
import ./survey { Survey }

pub data App { outline: Outline }

pub fn App.new(take survey: Survey) -> App { App { outline: Outline(survey) } }
