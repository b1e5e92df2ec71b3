import ./samples { hub_of }

const seventies: List<Mark> = [70, 71, 72, 73, 74, 75, 76, 77, 78, 79]
const five_better: List<Mark> = [75, 76, 77, 78, 79, 80, 81, 82, 83, 84]

fn verdict(change: Change, first_halves: Int, latest_halves: Int) -> Verdict {
  Verdict { change, first_halves, latest_halves }
}

expect halves_text(149) == "74.5" and halves_text(160) == "80" and halves_text(1) == "0.5"
expect judge([]) is none and judge(List.filled(9, 0) + List.filled(10, 100)) is none

test "85 pairs are enough, either way, whatever was flown between the two tens" {
  between: List<Mark> = List.filled(each(0, 1, 5), each(0, 100))
  expect judge(seventies + between + five_better) == verdict(:improved, 149, 159)
  expect judge(five_better + between + seventies) == verdict(:slipped, 159, 149)
}

test "84 pairs aren't enough, and equal marks count for neither side" {
  nearly = [74] + five_better[1..]
  expect judge(seventies + nearly) == verdict(:unclear, 149, 159)
  expect judge(nearly + seventies) == verdict(:unclear, 159, 149)
  expect judge(List.filled(20, 100)) == verdict(:unclear, 200, 200)
}

test "a series has the chosen mark of just the flights with that many blades, in order" {
  lopsided = hub_of([0, 820, 1440, 2160, 2880])
  nine = hub_of([0, 300, 600, 1200, 1500, 1800, 2400, 2700, 3000])
  hubs = [lopsided, nine, hub_of([0, 720, 1440, 2160, 2880])]
  expect Measure.all.map(measure => series(hubs, 5, measure)[0]) == [84, 80, 79, 100]
  expect series(hubs, 5, :overall) == [84, 100] and series(hubs, 9, :overall) == [66]
  expect series(hubs, 7, :overall).is_empty()
}

// Marks are drawn from a narrow range, so that ties and near things are common.
type Scatter = Int where 0 <= it <= 9
type Gain = Int where -8 <= it <= 8

test "the verdict agrees with going through the pairs one by one" (
  early: [Scatter; 10],
  between: List<Mark>,
  late: [Scatter; 10],
  gain: Gain,
) {
  first: List<Mark> = early.map(it => 50 + it)
  latest: List<Mark> = late.map(it => 50 + gain + it)
  var higher = 0, lower = 0
  for before in first {
    for after in latest {
      if after > before { higher += 1 }
      if after < before { lower += 1 }
    }
  }

  change: Change = if higher >= 85 { :improved } else if lower >= 85 { :slipped } else { :unclear }
  expect judge(first + between + latest)
    == verdict(change, first.sorted()[4..6].sum(), latest.sorted()[4..6].sum())
}
