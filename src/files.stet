// Tells the options' files apart, by where their names lead.
import cli
import file_details
import io
import ./options { Options }

pub type Files { load: Path?, svg: Path?, save: Path? }

pub fn Files.of(options: Options) -> Files {
  Files {
    load: options.load?.path(),
    svg: destination(options.svg),
    save: destination(options.save),
  }
}

pub fn Files.is_sheet_over_set(self) -> Bool {
  is_one_file(@svg, @load) or is_one_file(@svg, @save)
}

pub fn Files.is_saved_in_place(self) -> Bool { is_one_file(@load, @save) }

// Returns the file that a save would write, even if it's new, or the path itself if it's a link
// that a save wouldn't follow. The limits don't allow this for a file that's only read.
fn destination(output: cli.File?) -> Path? {
  path = (try output).path()
  file_details.resolve_link(path) catch _ { path }
}

// A file that can't be looked at is left for the call that reads or writes it to report.
fn is_one_file(a: Path?, b: Path?) -> Bool {
  (some(first), some(second)) = (a, b) else return false

  // Each save puts a new file in the old one's place, so it takes both tests: the places match even
  // while another run saves, and the files match for a hard link or a folder that's mounted twice.
  first.display() == second.display()
    or ((io.is_within(first, second) and io.is_within(second, first)) catch _ { false })
    or (io.is_same_file(first, second) catch _ { false })
}
