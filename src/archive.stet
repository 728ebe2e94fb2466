// The folder that a quiz is saved in. It has a log, each of whose records is a list of entries that
// a crash keeps or loses as a whole.
import bytes
import error
import file_details
import io
import server/wal
import ./quiz { Entry, Quiz, Replay }

const log_name = "quiz"
const log_files = ["quiz.0", "quiz.1"]

// This file is made once the log has a record. Without it, a log that had been emptied would look
// like one that a crash had left unfinished, and would begin a new quiz.
const begun_file = "begun"

pub unique type Archive { log: wal.BlockingLog }

// Returns the quiz that was saved, or a new one. Other servers are kept out until this one ends.
pub fn open(folder: Path) -> (Archive, Quiz) {
  io.make_private_folders(folder)
  names = io.list_names(folder)
  if not names.is_empty() and not log_files.any(file => names.has(file)) {
    fail error.other("it isn't empty, and has no saved quiz")
  }

  var replay = Replay(), has_record = false
  var log = wal.open_blocking(folder, log_name, record => {
    has_record = true
    replay_record(edit replay, record)
  })

  has_begun = names.has(begun_file)
  if has_begun and not has_record { fail error.other("its saved quiz has been emptied") }

  // The log's files are made private, but ones that were copied here may not be.
  for file in log_files { file_details.chmod("{folder}/{file}", 0o600) }
  if not has_record { log.append(record_of([])) }
  if not has_begun { io.save_private("{folder}/{begun_file}", []) }
  (Archive { log }, replay.quiz())
}

fn record_of(entries: List<Entry>) -> List<u8> { bytes.encode(entries) }

fn replay_record(edit replay: Replay, record: [u8]) -> Bool {
  entries = bytes.try_decode<List<Entry>>(record) else return false
  for entry in entries {
    if not replay.add(entry) { return false }
  }

  true
}

// Saves what has changed since the quiz was last saved, and returns that. No other task runs until
// the disk has answered.
pub fn Archive.save(edit self, saved: Quiz, latest: Quiz) -> List<Entry> {
  claim if succeeds {
    any Quiz.entries_since(later, earlier) returned found {
      identical(later, latest) and identical(earlier, saved) and identical(found, result)
    }
  }

  claim if succeeds and not result.is_empty() {
    any wal.BlockingLog.append(_, record) returned _ { bytes.spells(record, result) }
  }

  // This is needed even if nothing has changed, or a record that failed could undo that later.
  @repair()
  entries = latest.entries_since(saved)
  if entries.is_empty() { return entries }
  @log.append(record_of(entries))
  @log.checkpoint_if_due(put => {
    for entry in latest.entries_since(Quiz()) { put(record_of([entry])) }
  })

  entries
}

// Removes a record that failed, or makes the copy of the log that a restart had no room for.
fn Archive.repair(edit self) {
  // After a copy has failed, the library skips up to 32 calls, though there may be room by now.
  for _ in 0..=32 {
    if @log.repair() { return }
  }

  fail error.other("the disk is still full or failing")
}
