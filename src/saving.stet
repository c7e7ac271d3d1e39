// Saves a set without losing a die, even if the disk fails or other runs are saving too.
import file_details
import io
import system { Disk }
import tasks
import ./dice { Dice }
import ./failure
import ./set_file

// The only file that a save may replace. A loaded one has to hold what it did then, or another
// run's new dice would be lost.
pub type Replaceable = empty_file | loaded_file(contents: List<u8>)

// Returns true if it's plain already that a save would be refused, so that a run needn't search
// first. A file that can't be looked at is left for `save_set`, which checks again.
pub fn is_taken(path: Path, replaceable: Replaceable) -> Bool {
  if replaceable is :loaded_file(_) { return false }
  {
    io.stat(path) is some(stat) and stat.size > 0 and not is_stream(path)
  } catch _ {
    false
  }
}

pub fn save_set(path: Path, dice: Dice, replaceable: Replaceable, is_dropping: Bool) {
  // Only a save that fails is undone, and it's the same bytes that are swapped back.
  claim if undo_save called { fails }
  claim before undo_save(_, saved, earlier) { Turn.replace(_, earlier, saved) failed _ }

  text = set_file.write_set(dice)
  match replaceable {
    :empty_file => save_unless_taken(path, text)
    :loaded_file(earlier) => {
      turn = Turn.wait(path)
      turn.replace(earlier, text) catch e {
        if is_dropping and e.reason is :other { undo_save(turn, text, earlier) }
        fail e
      }
    }
  }
}

// A disk can fail after the new file has taken the old one's place, which would lose a dropped die.
fn undo_save(turn: Turn, saved: [u8], earlier: [u8]) {
  {
    if turn.is_replaced() { Turn.wait(turn.path).replace(saved, earlier) }
  } catch e {
    failure.print_message("the dropped die may be gone from the file: {e}")
  }
}

// Writes to a stream, a new name or an empty file, and fails for any other.
fn save_unless_taken(path: Path, contents: [u8]) {
  if (is_stream(path) catch _ { false }) { return io.save_or_print(path, add => add(contents)) }

  // `io.update` alone would replace a file that another program made at the last instant.
  io.save_new(path, contents) catch io.Error { reason: :exists, .. } {
    io.update(path, found => {
      if found is some(bytes) and not bytes.is_empty() { fail io.error(path, :exists) }
      copy contents
    })
  }
}

// Returns true for what a save writes in order or refuses, and never replaces. That includes a link
// that a save doesn't follow, such as /dev/stdout when the output has been redirected to a file.
fn is_stream(path: Path) -> Bool {
  if io.stat(path) is some(stat) and stat.kind is not :file { return true }
  target = file_details.resolve_link(path) catch io.Error { reason: :denied, .. } { path }
  io.stat_no_follow(target)?.kind == :link
}

// The right to replace one version of a file, held as a lock on it. `io.update` takes turns too,
// but its turn is over by the time that it fails. It doesn't say whether it had replaced the file,
// and the contents can't, since another run may have made the same change.
type Turn { path: Path, file: io.File }

// The lock is on a byte that no set reaches. An flock would hang under
// `flock set.txt glass-dice …`.
const turn_offset = 1 << 61

// Fails if the file has gone, or is replaced during the wait.
fn Turn.wait(path: Path) -> Turn {
  file = io.open_to_write(path, create: false) catch io.Error { reason: :missing, .. } {
    fail io.error(path, :changed)
  }

  loop {
    match Disk.lock(file.handle, turn_offset, 1, :exclusive) {
      :done | :failed(:unsupported) => break  // A disk that has no locks can still be saved to.
      :failed(:busy) => if tasks.sleep(1ms) is not :woke { fail file.error(:canceled) }
      :failed(reason) => fail file.error(reason)
    }
  }

  turn = Turn { path, file }
  if turn.is_replaced() { fail io.error(path, :changed) }
  turn
}

// Fails unless the file holds what's expected. After any failure but `:other`, it's as it was.
// The turn has to be held throughout, or `is_replaced` could take another run's save for this one.
fn Turn.replace(self, expected: [u8], replacement: [u8]) {
  io.update(@path, contents => {
    if contents != expected { fail io.error(@path, :changed) }
    copy replacement
  })
}

// During a turn, no other run can have been the first to replace the file.
fn Turn.is_replaced(self) -> Bool {
  current = io.stat(@path) else return true
  not current.is_same_file(@file.stat())
}
