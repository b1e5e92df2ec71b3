import ./samples { Sketch, hub_of }

expect hub_of([0, 700, 1450, 2160, 2900]).gaps() == [700, 750, 710, 740, 700]
expect hub_of([0, 0, 0, 0, 0]).gaps() == [0, 0, 0, 0, 3600]
expect hub_of([0, 1, 2, 3, 4, 5, 6]).even_gap() == 514
expect hub_of([0, 620, 1440, 2160, 2880]).even_blades() == [3580, 700, 1420, 2140, 2860]

test "the dashed lines are even by the marks' own measure" (sketch: Sketch) {
  lines = sketch.hub().even_blades()
  for i, line in lines {
    gap = wrap(lines[(i + 1) % lines.size] - line)
    expect (gap * lines.size - 3600).abs() < lines.size
  }
}

test "with seven blades, both of the nearest sizes have no error" {
  hub = hub_of([0, 1, 2, 3, 4, 5, 6])
  expect [513, 514, 515, 516, 600].map(gap => hub.gap_error(gap)) == [-1, 0, 0, 2, 86]
}

test "a hub that's turned past the top carries its blades round" {
  hub = hub_of([0, 700, 1450, 2160, 2900], heading: 3000).turned(900)
  expect hub.blades.map(blade => hub.bearing(blade)) == [300, 1000, 1750, 2460, 3200]
}

test "a hub reads back as it was saved" (sketch: Sketch) {
  expect json.try_decode<Hub>(json.encode(sketch.hub())) == sketch.hub()
}

test "a saved hub whose blades are out of order is refused" {
  saved = json.encode(hub_of([0, 700, 1450, 2160, 2900]))
  expect json.try_decode<Hub>(saved.replace("1450", "100")) is none
}
