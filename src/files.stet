// Tells the options' files apart, and saves the set while other runs may be doing so too.
import file_details
import io
import system { Disk }
import tasks

// For an output, pass its `destination`, as this doesn't follow a link to a missing file. A file
// that can't be looked at is left for the call that reads or writes it to report.
pub fn is_one_file(first: Path, second: Path) -> Bool {
  // Each save puts a new file in the old one's place, so it takes both tests: the places match even
  // while another run saves, and the files match for a hard link or a folder that's mounted twice.
  first.display() == second.display()
    or ((io.is_within(first, second) and io.is_within(second, first)) catch _ { false })
    or (io.is_same_file(first, second) catch _ { false })
}

// Returns the file that a save would write, or the path itself if it's a link that a save wouldn't
// follow. The limits don't allow this for a file that's only read.
pub fn destination(output: Path) -> Path {
  file_details.resolve_link(output) catch _ { output }
}

// Returns true if a save would replace a file that has something in it. One that can't be looked at
// is left for `save_unless_taken`, which checks again.
pub fn is_taken(path: Path) -> Bool {
  {
    io.stat(path) is some(stat) and stat.size > 0 and not is_stream(path)
  } catch _ {
    false
  }
}

// Writes to a stream, a new name or an empty file, and fails for any other.
pub fn save_unless_taken(path: Path, contents: [u8]) {
  if (is_stream(path) catch _ { false }) { return io.save_or_print(path, add => add(contents)) }

  // `io.update` alone would replace a file that another program made at the last instant.
  io.save_new(path, contents) catch io.Error { reason: :exists, .. } {
    io.update(path, found => {
      if found is some(bytes) and not bytes.is_empty() { fail io.error(path, :exists) }
      copy contents
    })
  }
}

// Returns true for what a save writes in order or refuses, and never replaces. That includes a link
// that a save doesn't follow, such as /dev/stdout when the output has been redirected to a file.
fn is_stream(path: Path) -> Bool {
  if io.stat(path) is some(stat) and stat.kind is not :file { return true }
  target = file_details.resolve_link(path) catch io.Error { reason: :denied, .. } { path }
  io.stat_no_follow(target)?.kind == :link
}

// The right to replace one version of a file, held as a lock on it. `io.update` takes turns too,
// but its turn is over by the time that it fails. It doesn't say whether it had replaced the file,
// and the contents can't, since another run may have made the same change.
pub type Turn { file: io.File }

// The lock is on a byte that no set reaches. An flock would hang under
// `flock set.txt glass-dice …`.
const turn_offset = 1 << 61

// Fails if the file has gone, or is replaced during the wait.
pub fn Turn.wait(path: Path) -> Turn {
  file = io.open_to_write(path, create: false) catch io.Error { reason: :missing, .. } {
    fail io.error(path, :changed)
  }

  loop {
    match Disk.lock(file.handle, turn_offset, 1, :exclusive) {
      :done | :failed(:unsupported) => break  // A disk that has no locks can still be saved to.
      :failed(:busy) => if tasks.sleep(1ms) is not :woke { fail file.error(:canceled) }
      :failed(reason) => fail file.error(reason)
    }
  }

  turn = Turn { file }
  if turn.is_replaced(path) { fail io.error(path, :changed) }
  turn
}

// Fails unless the file holds what's expected. After any failure but `:other`, it's as it was.
pub fn Turn.replace(self, path: Path, expected: [u8], replacement: [u8]) {
  io.update(path, contents => {
    if contents != expected { fail io.error(path, :changed) }
    copy replacement
  })
}

// During a turn, no other run can have been the first to replace the file.
pub fn Turn.is_replaced(self, path: Path) -> Bool {
  current = io.stat(path) else return true
  not current.is_same_file(@file.stat())
}
