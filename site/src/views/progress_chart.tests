test "however many flights there are, they're in order, and each median spans just its ten" {
  count = each(20, 21, 49, 50, 51, 600, 10_000)
  expect across(0, count) > 0.0 and across(count - 1, count) < 100.0
  for i in 1..count { expect across(i - 1, count) < across(i, count) }
  width = sample_width(count)
  expect width >= 20.0 and across(9, count) < width < across(10, count)
  expect across(count - 11, count) < 100.0 - width < across(count - 10, count)
}

test "any mark is on the scale, which has a figure at each end" {
  for lowest in 0..=100 {
    floor = floor_of([100, lowest])
    expect 0.0 <= depth_of(F64(lowest), floor) <= 100.0 and (100 - floor) % tick_spacing(floor) == 0
  }
}
