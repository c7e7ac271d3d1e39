import ./plain { picture }
import ./samples { spread }

type SmallSpacing = Int where 1 <= it <= 12

test "a grid that's too like one of its own forms is turned away" {
  var set = FaceSet.new(3, 1)
  expect not set.offer(picture(".../.../..."))
  expect not set.offer(picture("oo./o../..."))  // It's the same across one diagonal.
  expect not set.offer(picture("oo./.o./.oo"))  // It's the same after a half turn.
  expect set.faces.is_empty()
}

test "a grid that's too like a turned or mirrored face is turned away" {
  var set = FaceSet.new(4, 2)
  expect set.offer(picture("oo../..../..../...."))
  expect not set.offer(picture("..oo/..../..../...."))
  expect not set.offer(picture("..../..o./...o/...o"))  // It's one dot from a turned mirror image.
  expect set.offer(picture(".o../o.../...o/...o"))
  expect set.faces.size == 2
}

test "it keeps what the plain version keeps, and all forms stay apart" (
  numbers: List<u64>,
  width: Width,
  spacing: SmallSpacing,
) {
  var set = FaceSet.new(width, spacing), kept = List<u64>()
  for number in numbers {
    dots = plain.numbered(spread(number), width)
    is_keepable = plain.is_keepable(dots, kept, width, spacing)
    expect set.offer(dots) == is_keepable
    if is_keepable { kept.append(plain.forms(dots, width)) }
  }

  expect set.faces.flat_map(face => copy face[..]) == kept
  for i, form in kept {
    expect kept[..i].all(other => plain.differences(form, other, width) >= spacing)
  }
}
