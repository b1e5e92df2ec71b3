expect wrap(-1) == 3599 and wrap(3600) == 0 and wrap(7250) == 50
expect distance(3500, 100) == 200 and distance(100, 3500) == 200 and distance(0, 1800) == 1800
expect toward(0.0, 1.0) == 0 and toward(2.0, 0.0) == 900 and toward(-1.0, -1.0) == 2250
expect size_text(514) == "51.4°" and size_text(3600) == "360.0°" and size_text(-7) == "0.7°"
expect signed_text(15) == "+1.5°" and signed_text(-3) == "−0.3°" and signed_text(0) == "0.0°"

test "every angle is printed exactly" {
  angle = each(0..=full_turn)
  expect size_text(angle).replace(".", "").replace("°", "").to_int() == angle
}
