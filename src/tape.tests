import vectors { vec2 }
import ./inches

test "a position is written as its nearest mark, in lowest terms" {
  (position, text) = each(
    (13.951, "13-15/16"),
    (4.5, "4-1/2"),
    (0.375, "3/8"),
    (11.99, "12"),
    (-0.1875, "-3/16"),
    (-1.25, "-1-1/4"),
    (-2.0, "-2"),
    (0.0, "0"),
    (-0.01, "0"),
    (3_000_000.0625, "3000000-1/16"),
  )

  expect Tape.sixteenths.show(Tape.sixteenths.nearest(position)) == text
}

test "a mark reads back as the same length, and any fraction is odd and proper" (
  tape: Tape,
  mark: i16,
) {
  text = tape.show(mark)
  expect inches.parse(text) == Int(mark) * 1_000_000 / tape.marks_per_inch
  (before, some(below)) = text.cut('/') else return
  above = before.split('-').last()?.to_int() else panic("no numerator")
  expect above % 2 == 1 and below.to_int() is some(denominator) and above < denominator
}

test "a point is on the marks only if both its x and its y are, to the nearest millionth" {
  expect Tape.eighths.has(vec2(-1.375, 2.0000004))
  expect not Tape.eighths.has(each(vec2(1.0625, 2.0), vec2(1.0, 2.0625), vec2(1.000001, 2.0)))
}
