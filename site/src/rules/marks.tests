import ./samples { Sketch, hub_of }

const flawless = Marks { evenness: 100, balance: 100, braces: 100, overall: 100 }

test "a perfect mark can be earned with five, seven or nine blades" {
  expect marks(hub_of([0, 720, 1440, 2160, 2880])) == flawless
  expect marks(hub_of([0, 514, 1029, 1543, 2057, 2571, 3086])) == flawless
  expect marks(hub_of([0, 400, 800, 1200, 1600, 2000, 2400, 2800, 3200])) == flawless
}

test "one blade that's 10° out spoils two gaps, and the balance" {
  // The average miss is 4°, and the hub is 87 grams out.
  expected = Marks { evenness: 80, balance: 79, braces: 100, overall: 84 }
  expect marks(hub_of([0, 820, 1440, 2160, 2880])) == expected
}

test "three bunches of three balance perfectly, and still score badly" {
  // Six gaps miss by 10° and three by 20°, which averages 13.3°.
  bunches = hub_of([0, 300, 600, 1200, 1500, 1800, 2400, 2700, 3000])
  expect marks(bunches) == Marks { evenness: 33, balance: 100, braces: 100, overall: 66 }
}

test "a tenth of a degree is enough to lose the perfect mark" {
  expect marks(hub_of([0, 721, 1440, 2160, 2880])).overall == 99
}

test "braces whose pulls cancel are still marked down" {
  braces = [
    Brace { root: 0, requested: 600, opening: 700 },
    Brace { root: 0, requested: 700, opening: 600 },
  ]

  expected = Marks { evenness: 100, balance: 100, braces: 70, overall: 92 }
  expect marks(hub_of([0, 720, 1440, 2160, 2880], braces: braces)) == expected
}

test "blades in a heap get nothing for evenness or balance" {
  expected = Marks { evenness: 0, balance: 0, braces: 100, overall: 25 }
  expect marks(hub_of([0, 0, 0, 0, 0])) == expected
}

test "it makes no difference which blade counts as the first" (sketch: Sketch) {
  hub = sketch.hub()
  second = hub.blades[1]
  others = ([hub.blades[0]] + hub.blades[2..]).map(blade => angles.wrap(blade - second))
  braces = hub.braces.map(brace => Brace { ..brace, root: angles.wrap(brace.root - second) })
  expect marks(Hub(hub.bearing(second), others, braces)) == marks(hub)
}
