import ./hub { Brace }
import ./samples { hub_of }

test "an angle is read where its middle pointed on the screen" {
  braces = [
    Brace { root: 0, requested: 600, opening: 660 },
    Brace { root: 1800, requested: 1200, opening: 1100 },
  ]

  hub = hub_of([0, 700, 1460, 2160, 2900], heading: 3400, braces: braces)
  expect of_hubs([hub]) == [
    Reading { part: :gap, bearing: 150, error: -20 },
    Reading { part: :gap, bearing: 880, error: 40 },
    Reading { part: :gap, bearing: 1610, error: -20 },
    Reading { part: :gap, bearing: 2330, error: 20 },
    Reading { part: :gap, bearing: 3050, error: -20 },
    Reading { part: :brace, bearing: 130, error: 60 },
    Reading { part: :brace, bearing: 2150, error: -100 },
  ]
}
