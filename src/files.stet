// The files that the options name.
import file_details
import io

// A file that can't be looked at is left for the call that reads or writes it to report.
pub fn is_one_file(first: Path, second: Path) -> Bool {
  // Each save puts a new file in the old one's place, so it takes both tests: the places match even
  // while another run saves, and the files match for a hard link or a folder that's mounted twice.
  first.display() == second.display()
    or (is_one_place(first, second) catch _ { false })
    or (io.is_same_file(first, second) catch _ { false })
}

fn is_one_place(first: Path, second: Path) -> Bool {
  (a, b) = (destination(first), destination(second))
  io.is_within(a, b) and io.is_within(b, a)
}

// Returns the file that a save would write. `io.is_within` doesn't follow a link to a missing file.
fn destination(path: Path) -> Path {
  file_details.resolve_link(path) catch io.Error { reason: :denied, .. } { path }
}

// Returns true if a save would replace a file that has something in it. One that can't be looked at
// is left for `save_unless_taken`, which checks again.
pub fn is_taken(path: Path) -> Bool {
  {
    io.stat(path) is some(stat) and stat.size > 0 and not is_stream(path)
  } catch _ {
    false
  }
}

// Writes to a stream, a new name or an empty file, and fails for any other.
pub fn save_unless_taken(path: Path, contents: [u8]) {
  if (is_stream(path) catch _ { false }) { return io.save_or_print(path, add => add(contents)) }
  io.update(path, found => {
    if found is some(bytes) and not bytes.is_empty() { fail io.error(path, :exists) }
    copy contents
  })
}

// Returns true for what a save writes in order or refuses, and never replaces. That includes a link
// that a save doesn't follow, such as /dev/stdout when the output has been redirected to a file.
fn is_stream(path: Path) -> Bool {
  if io.stat(path) is some(stat) and stat.kind is not :file { return true }
  io.stat_no_follow(destination(path))?.kind == :link
}
