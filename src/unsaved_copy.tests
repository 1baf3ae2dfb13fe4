import file_details
import sim
import system { FakeDisk }
import tasks
import ./samples { commute, travel }

with Fs, Disk, FileInfo, FileControl = FakeDisk.new()

fn survey_in(path: Path) -> Survey { survey_file.open(path).1 }

test "a name is taken by anything that has it, even the same survey" {
  match each(0..4) {
    0 => io.save("s.unsaved.json", survey_file.encode(travel()))
    1 => io.save("s.unsaved.json", "")
    2 => io.make_folders("s.unsaved.json")
    else => file_details.make_symlink("nowhere", "s.unsaved.json")
  }

  io.save("s.3.unsaved.json", "")
  var first = UnsavedCopy("s"), second = UnsavedCopy("s")
  first.save(travel())
  second.save(commute())
  expect survey_in("s.2.unsaved.json") == travel() and survey_in("s.4.unsaved.json") == commute()
}

test "a copy that's up to date isn't written again" {
  var unsaved = UnsavedCopy("s")
  unsaved.save(travel())
  changes = Fs.changes_tried
  unsaved.save(travel())
  expect Fs.changes_tried == changes
}

test "a name that couldn't be written to is left free for others" {
  var first = UnsavedCopy("s"), second = UnsavedCopy("s")
  Fs.free_bytes = 0
  expect first.save(travel()) fails io.Error { reason: :full, .. }
  Fs.free_bytes = 1_000_000
  second.save(travel())
  first.save(commute())
  expect survey_in("s.unsaved.json") == travel() and survey_in("s.2.unsaved.json") == commute()
}

fn keep_in_turn(first: Survey, then: Survey) -> Path {
  var unsaved = UnsavedCopy("s")
  unsaved.save(first)
  unsaved.save(then)
  unsaved.path()
}

test "two runs that keep the same work at the same moment get a copy each" {
  simulate(only: [], () => {
    (one, other) = tasks.all(
      () => keep_in_turn(travel(), commute()),
      () => keep_in_turn(travel(), Survey.blank()),
    )
    expect survey_in(one) == commute() and survey_in(other) == Survey.blank()
    expect io.list_names(".").sorted() == ["s.2.unsaved.json", "s.unsaved.json"]
  })
}

test "whatever fails, there's one copy, and one that's taken for saved survives a power cut" {
  var unsaved = UnsavedCopy("s")
  simulate(
    () => for survey in [travel(), commute()] {
      unsaved.save(survey) catch _ {}
    }
  )
  latest = each(travel(), commute())
  unsaved.save(latest)
  Disk.restart(Sim.below(9))
  expect survey_in("s.unsaved.json") == latest and not io.exists("s.2.unsaved.json")
}
