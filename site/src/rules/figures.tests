import ./samples { Sketch, hub_of }

fn hub_with(gaps: [Int]) -> Hub {
  hub_of(List.filled_by(gaps.size, i => Angle(gaps[..i].sum())))
}

fn sizes(gaps: [Int]) -> List<Int> { of_gaps(hub_with(gaps), :whole).map(it => it.size / degree) }
fn misses(gaps: [Int]) -> List<Int> { of_gaps(hub_with(gaps), :whole).map(it => it.miss / degree) }

test "each gap goes to its nearest degree when those total 360°" {
  expect sizes([702, 759, 681, 768, 690]) == [70, 76, 68, 77, 69]
  expect misses([702, 759, 681, 768, 690]) == [-2, 4, -4, 5, -3]
  expect sizes([723, 722, 715, 720, 720]) == [72, 72, 72, 72, 72]
  expect sizes([0, 0, 0, 0, 3600]) == [0, 0, 0, 0, 360]
}

test "otherwise those nearest to a half are rounded the other way" {
  expect sizes([703, 754, 683, 770, 690]) == [70, 76, 68, 77, 69]
  expect sizes([707, 756, 687, 760, 690]) == [71, 75, 69, 76, 69]
  expect misses([707, 756, 687, 760, 690]) == [-1, 3, -3, 4, -3]
}

test "among equals, the earlier gaps go up" {
  expect sizes([725, 715, 720, 720, 720]) == [73, 71, 72, 72, 72]
  expect sizes([715, 725, 720, 720, 720]) == [72, 72, 72, 72, 72]
  expect sizes([404, 404, 404, 404, 404, 404, 404, 404, 368])
    == [41, 41, 41, 40, 40, 40, 40, 40, 37]
}

test "seven blades' misses come from what was measured, and not from the figures" {
  even = [514, 515, 514, 514, 514, 515, 514]
  expect sizes(even) == [52, 52, 51, 51, 51, 52, 51] and misses(even) == [0, 0, 0, 0, 0, 0, 0]

  // The first is 0.1° too narrow, though it reads as 52°.
  narrow = [513, 522, 512, 511, 511, 511, 520]
  expect sizes(narrow) == [52, 52, 51, 51, 51, 51, 52] and misses(narrow) == [0, 1, 0, 0, 0, 0, 1]
  expect misses([519, 509, 518, 508, 499, 529, 518]) == [1, 0, 0, -1, -1, 2, 0]
}

// Rounds each gap to its nearest degree, and then mends the total, as the README tells it.
fn mended(gaps: [Int]) -> List<Int> {
  var degrees = gaps.map(gap => (gap + 5) / 10)
  excess = degrees.sum() - 360
  order = List.filled_by(gaps.size, i => i).sorted_by(i => (degrees[i] * 10 - gaps[i], i))
  for i in order[..max(0, -excess)] { degrees[i] += 1 }
  for i in order[gaps.size - max(0, excess)..] { degrees[i] -= 1 }
  degrees
}

test "as few gaps as it takes are rounded the other way" (sketch: Sketch) {
  gaps = sketch.hub().gaps()
  expect sizes(gaps) == mended(gaps)
}

test "a brace's half goes up, whichever way it missed" {
  (opening, size, miss) = each((625, 630, 30), (595, 600, 0), (594, 590, -10), (575, 580, -20))
  expect of_brace(Brace { root: 0, requested: 600, opening }, :whole) == Figure { size, miss }
}

const tenths = Precision.tenths

expect [514, 3600, -7].map(figure => tenths.size_text(figure)) == ["51.4°", "360.0°", "0.7°"]
expect [15, -3, 0].map(figure => tenths.signed_text(figure)) == ["+1.5°", "−0.3°", "0.0°"]

test "every angle is printed exactly" {
  angle = each(0..=full_turn)
  expect tenths.size_text(angle).replace(".", "").replace("°", "").to_int() == angle
}

test "every whole figure is printed exactly, and nothing has no sign" {
  whole = Precision.whole
  degrees = each(1..=360)
  expect whole.size_text(degrees * 10) == "{degrees}°" and whole.signed_text(0) == "0°"
  expect whole.signed_text(degrees * 10) == "+{degrees}°"
  expect whole.signed_text(degrees * -10) == "−{degrees}°"
}
