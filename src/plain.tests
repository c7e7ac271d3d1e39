// Slow and obvious versions for the tests to compare with. They work a cell at a time, and call
// none of the program's code.

// Packs a picture such as "o../.../..o", whose rows run from the top.
pub fn picture(text: Str) -> u64 {
  var dots: u64 = 0
  for row, line in text.split('/').list() {
    for column, symbol in line.bytes {
      if symbol == 'o' { dots |= cell(row, column) }
    }
  }

  dots
}

// Returns the grid whose cells, in reading order, are this number's bits from the lowest up.
pub fn numbered(number: u64, width: Int) -> u64 {
  grid_where(width, (row, column) => (number >> (row * width + column)) & 1 == 1)
}

// Lists four turns of a grid, and then four turns of its mirror image.
pub fn forms(dots: u64, width: Int) -> List<u64> {
  mirrored = grid_where(width, (row, column) => dots & cell(row, width - 1 - column) != 0)
  var all = List<u64>()
  for start in [dots, mirrored] {
    var form = start
    for _ in 0..4 {
      all.push(form)
      form = grid_where(width, (row, column) => form & cell(width - 1 - column, row) != 0)
    }
  }

  all
}

pub fn differences(a: u64, b: u64, width: Int) -> Int {
  var count = 0
  for row in 0..width {
    for column in 0..width {
      if a & cell(row, column) != b & cell(row, column) { count += 1 }
    }
  }

  count
}

fn cell(row: Int, column: Int) -> u64 { u64(1) << (8 * row + column) }

fn grid_where(width: Int, has_dot: fn(Int, Int) -> Bool) -> u64 {
  var dots: u64 = 0
  for row in 0..width {
    for column in 0..width {
      if has_dot(row, column) { dots |= cell(row, column) }
    }
  }

  dots
}

// The spec's test for keeping a grid. `kept` lists every form of the faces that are already kept.
pub fn is_keepable(dots: u64, kept: [u64], width: Int, spacing: Int) -> Bool {
  kept.all(form => differences(dots, form, width) >= spacing)
    and forms(dots, width)[1..].all(form => differences(dots, form, width) >= spacing)
}

// Tries every grid in order until it has enough. Returns the new faces, and how many grids it
// tried.
pub fn walk(width: Int, spacing: Int, wanted: Int, given: [u64] = []) -> (List<u64>, Int) {
  var faces = List<u64>(), kept = given.flat_map(dots => forms(dots, width)), tried = 0
  while faces.size < wanted and tried < 1 << (width * width) {
    dots = numbered(u64(tried), width)
    tried += 1
    if is_keepable(dots, kept, width, spacing) {
      faces.push(dots)
      kept.append(forms(dots, width))
    }
  }

  (faces, tried)
}
