// The files that the options name.
import file_details
import io

// A file that can't be looked at is left for the call that reads or writes it to report.
pub fn is_one_file(first: Path, second: Path) -> Bool {
  // Each save puts a new file in the old one's place, so it takes both tests: the places match even
  // while another run saves, and the files match for a hard link or a folder that's mounted twice.
  first.display() == second.display()
    or (is_one_place(first, second) catch _ { false })
    or (io.is_same_file(first, second) catch _ { false })
}

fn is_one_place(first: Path, second: Path) -> Bool {
  (a, b) = (destination(first), destination(second))
  io.is_within(a, b) and io.is_within(b, a)
}

// Returns the file that a save would write. `io.is_within` doesn't follow a link to a missing file.
fn destination(path: Path) -> Path {
  file_details.resolve_link(path) catch io.Error { reason: :denied, .. } { path }
}
