import system { FakeDisk }
import ./helpers/histories { Steps, history }

with Fs, Disk, FileInfo, FileControl = FakeDisk.new()

// Two quizzes with the same entries differ at most in whether the clock is running.
fn entries_of(quiz: Quiz) -> List<Entry> { quiz.entries_since(Quiz()) }

test "what was saved outlasts a power cut, with or without checkpoints" (steps: Steps) {
  var (archive, saved) = open("night")
  archive.log.set_checkpoint_size(each(1, 1 << 20))
  for state in history(steps) {
    _ = archive.save(saved, state)
    saved = state
  }

  Disk.restart(0)
  expect entries_of(open("night").1) == entries_of(saved)
}

test "a folder that has something else in it is left alone" {
  Fs.files["photos/cat.jpg"] = [1]
  expect open("photos") fails _
  expect io.list_names("photos") == ["cat.jpg"]
}

test "a log that has been emptied or removed never becomes a new quiz" {
  is_removed = each(false, true)
  _ = open("night")
  Disk.restart(0)
  for file in log_files {
    if is_removed { io.remove("night/{file}") } else { io.save("night/{file}", []) }
  }

  for _ in 0..2 {
    expect open("night") fails why and "{why}".contains("saved quiz")
    Disk.restart(0)
  }
}

test "a record that makes no sense isn't skipped" {
  var (archive, _) = open("night")
  archive.log.append(each(copy "nonsense".bytes, record_of([:clock(1s)])))
  Disk.restart(0)
  expect open("night") fails error.Error { cause: :damaged, .. }
}
