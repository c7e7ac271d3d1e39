import ./dice { FaceName, TooClose }
import ./hands { Count }
import ./plain
import ./samples { spread }

const handmade = "grid 4 distance 4\n..../..../...#/##.. .#.#/.###/####/####\n"

type Few = Int where 1 <= it <= 4

test "a face is read as the plain version reads it" (number: u64, width: Width) {
  dots = plain.numbered(spread(number), width)
  var text = ""
  add_face(edit text, dots, width)
  expect plain.picture(text.replace("#", "o")) == dots
  expect read_face(text, width) == dots
}

test "nothing else is a face" {
  text = each(
    "",
    "#../...",
    "#../.../.../",
    "#../.../.../...",
    "#.../../...",
    "#../.......",
    "#../.o./...",
    "#.. ... ...",
    "#../. ./...",
    "#../·./...",
  )
  expect read_face(text, 3) is none
}

test "a set is read back as it was written" (first: Few, others: List<Few>, width: Width) {
  sizes = [Count(first)] + others.first_items(3).map(size => Count(size))
  dice = Dice.new(width, 1).with_more(:listed(sizes))
  read = read_set(write_set(dice))
  expect (read.set.width, read.set.spacing, read.sizes()) == (width, 1, dice.sizes())
  for side in dice.hands.sides {
    landing = Landing { die: side.die, face: side.face, orientation: 0 }
    expect read.dots(landing) == dice.dots(landing)
  }
}

test "blank lines, extra spaces, Windows line endings and a byte-order mark are ignored" {
  text = each(
    handmade,
    handmade.trim(),
    handmade.replace("\n", "\r\n"),
    "\n \r\n" + handmade.replace(" ", " \t ").replace("\n", " \n\n  "),
    "\u{feff}" + handmade,
  )
  expect write_set(read_set(text)) == handmade
}

test "a file needs a die" {
  expect read_set(each("", " \n\r\n", "grid 4 distance 4\n\n")) fails Malformed.no_dice
  expect read_set("grid 4 distance 4\ndropped\n") fails Malformed.no_dice
}

test "a dropped die's line holds its number, unless no die follows it" {
  text = "grid 3 distance 1\ndropped\n##./.../...\ndropped\ndropped\n..#/#../...\n"
  dice = read_set(each(text, text + "dropped\n", text.replace("\n", " \r\n\n\t")))
  expect dice.numbers == [2, 5]
  expect write_set(dice) == text
}

test "a dropped die's line has nothing else on it" {
  expect read_set(handmade + "dropped #.#./#.../..../....") fails Malformed.face(3, 1, 4)
}

test "a wrong first line is named" {
  heading = each(
    "grid 2 distance 1",
    "grid 7 distance 1",
    "grid 4 distance 0",
    "grid 4 distance -4",
    "grid 4 distance 99999999999999999999",
    "grid 4",
    "grid 4 distance 4 dice 1",
    "distance 4 grid 4",
    "..../..../...#/##..",
  )
  expect read_set("\n{heading}\n..../..../...#/##..") fails Malformed.heading(2)
}

test "a wrong face is named, even after faces that are too close" {
  expect read_set(handmade + "\n##../#...\n") fails Malformed.face(4, 1, 4)
  expect read_set(handmade + handmade) fails Malformed.face(3, 1, 4)
  expect read_set(concat([handmade, "..../..../..../.... ", [u8(0xff)]])) fails Malformed.face(
    3,
    2,
    4,
  )
}

test "no face can meet a huge distance" {
  spacing = each(10, 37, 256, Int.max_value())
  expect read_set("grid 4 distance {spacing}\n..../..../...#/##..") fails TooClose {
    first: FaceName { die_number: 1, face_number: 1 },
    second: FaceName { die_number: 1, face_number: 1 },
    ..,
  }
}

test "a damaged file is refused, or read as it stands" (at: Size, byte: u8) {
  var contents = copy handmade.bytes
  contents[at % contents.size] = byte
  dice = read_set(contents) catch _ { return }
  expect write_set(dice).bytes.words().list() == contents.words().list()
}
