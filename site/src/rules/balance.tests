import ./samples { Sketch, hub_of }

const even_five: List<Angle> = [0, 720, 1440, 2160, 2880]

expect imbalance(hub_of(even_five)).grams == 0
expect imbalance(hub_of([0, 0, 0, 0, 0])) == Imbalance { grams: 2500, toward: 0 }

// The chord of 10° is 2 sin 5° = 0.1743, and it lies at right angles to the middle of the arc.
expect imbalance(hub_of([0, 820, 1440, 2160, 2880])) == Imbalance { grams: 87, toward: 1670 }

test "a brace that's 10° too wide pulls by the chord of its miss" {
  braces = [
    Brace { root: 0, requested: 600, opening: 700 },
    Brace { root: 1800, requested: 400, opening: 400 },
  ]

  expect imbalance(hub_of(even_five, braces: braces)) == Imbalance { grams: 35, toward: 1550 }
}

test "a brace's mistake adds to a blade's, or takes from it" {
  blades: List<Angle> = [0, 820, 1440, 2160, 2880]
  exact = Brace { root: 0, requested: 400, opening: 400 }
  same_way = Brace { root: 0, requested: 720, opening: 820 }
  other_way = Brace { root: 0, requested: 820, opening: 720 }
  expect imbalance(hub_of(blades, braces: [exact, same_way])).grams == 122
  expect imbalance(hub_of(blades, braces: [exact, other_way])).grams == 52
}

test "the imbalance matches the law of cosines, on the bearings that are drawn" (sketch: Sketch) {
  hub = sketch.hub()
  var weights: List<(F64, Int)> = hub.blades.map(blade => (500.0, Int(hub.bearing(blade))))
  for brace in hub.braces {
    weights.push((200.0, hub.bearing(brace.root) + brace.opening))
    weights.push((-200.0, hub.bearing(brace.root) + brace.requested))
  }

  var square = 0.0
  for (grams, at) in weights {
    for (other_grams, other_at) in weights {
      square += grams * other_grams * (F64(at - other_at) / 10.0).to_radians().cos()
    }
  }

  expect F64(imbalance(hub).grams).is_near(square.abs().sqrt(), 0.501)

  // All of that weight lies along the arrow.
  arrow = hub.bearing(imbalance(hub).toward)
  var along = 0.0
  for (grams, at) in weights { along += grams * (F64(at - arrow) / 10.0).to_radians().cos() }
  expect along.is_near(square.abs().sqrt(), 0.01)
}
