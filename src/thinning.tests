fn kept_of(pairs: Str) -> List<Size> {
  kept(pairs.words().map(pair => {
    numbers = pair.split(',').map(number => inches.parse(number) else panic("not a number"))
    (numbers[0], numbers[1])
  }))
}

test "on a long rib, less than an inch is close, and an inch isn't" {
  expect kept_of("0,0 15/16,0 30,6") == [0, 2]
  expect kept_of("0,0 1,0 30,6") == [0, 1, 2]
  expect kept_of("0,0 7.7,0.1 8.3,0.9 30,6") == [0, 1, 2, 3]
  expect kept_of("0,0 7.7,0.1 8.3,0.899999 30,6") == [0, 1, 3]
}

test "on a short rib, less than a twentieth of its length is close" {
  expect kept_of("0,0 3/4,1/8 1-1/2,0") == [0, 1, 2]
  expect kept_of("0,0 0.5,0 5,0 5,5") == [0, 1, 2, 3]
  expect kept_of("0,0 0.5,0 5,0 5,5.000001") == [0, 2, 3]
}

test "twenty equal steps are all kept, whichever way they go" (across: u16, up: u16) {
  zigzag: Points = List.filled_by(21, at => (at * (1 + Int(across)), (at % 2) * Int(up)))
  expect kept(zigzag).size == 21
}

test "a point is compared with the last one kept, and not with the one before it" {
  expect kept_of("0,0 0.6,0 1.2,0 1.8,0 2.4,0 30,0") == [0, 2, 4, 5]
}

test "the final point takes the place of those that are close to it, but not of the first" {
  expect kept_of("0,0 15,3 29.5,0 30,0") == [0, 1, 3]
  expect kept_of("0,0 15,3 29.4,0 30.6,0 30,0.5") == [0, 1, 4]
  expect kept_of("0,0 15,3 29,0 29.9,0 30,0") == [0, 1, 2, 4]
  expect kept_of("0,0 15,3 15,9 0.5,0") == [0, 1, 2, 3]
}

// The rule as README.md gives it. The points are on one line, so it needs only whole numbers.
fn kept_by_the_rule(xs: [Int]) -> List<Size> {
  length = List.filled_by(xs.size - 1, at => (xs[at + 1] - xs[at]).abs()).sum()
  var chosen: List<Size> = [0]
  for at in 1..xs.size {
    is_final = at == xs.size - 1
    loop {
      gap = (xs[at] - xs[chosen[chosen.size - 1]]).abs()
      if gap >= 1_000_000 or 20 * gap >= length or (is_final and chosen.size == 1) {
        chosen.push(at)
        break
      }

      if not is_final { break }
      chosen.truncate(chosen.size - 1)
    }
  }

  chosen
}

type Eighths = Int where -12 <= it <= 20
type Steps = List<Eighths> where it.size >= 2

test "any points are thinned as the rule says" (steps: Steps) {
  var xs: List<Int> = [0]
  for at, step in steps { xs.push(xs[at] + 125_000 * step) }
  expect kept(xs.map(x => (x, 0))) == kept_by_the_rule(xs)
  expect kept(xs.map(x => (3 * x / 5, -4 * x / 5))) == kept_by_the_rule(xs)
}
