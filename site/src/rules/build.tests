fn build_with(loose: [Angle], count: BladeCount = 5) -> Build {
  brace = Brace { root: 0, requested: 600, opening: folded }
  var build = Build(3000, count, [brace, brace], "id")
  for offset in loose { _ = build.add_blade(offset) }
  build
}

test "a hub takes no more blades than it has room for" {
  var build = build_with([700, 1400, 2100])
  expect build.add_blade(2800) == 3
  expect build.add_blade(3200) is none and build.blades_left() == 0
}

test "choosing fewer blades takes off the latest, and choosing more puts them back" {
  var build = build_with([3000, 500, 1000, 1500, 2000, 2500], count: 7)
  build.set_blade_count(5)
  expect build.loose == [3000, 500, 1000, 1500]
  build.set_blade_count(9)
  expect build.loose == [3000, 500, 1000, 1500, 2000, 2500] and build.blades_left() == 2
}

type Deed = choose(BladeCount) | add(Angle) | move(u8, Angle) | hold(u8) | remove(u8) | bolt_down

test "the blades that are on agree with a plain pile of spares" (deeds: List<Deed>) {
  var on: List<Angle> = [3200, 400, 2800, 800, 2400, 1200, 2000, 1600], room = 8
  var build = build_with(on, count: 9), spares = List<Angle>()
  for deed in deeds {
    before = copy on
    match deed {
      :choose(count) => {
        build.set_blade_count(count)
        room = count - 1
        while on.size > room { spares.push(on.remove(on.size - 1)) }
        while on.size < room and spares.pop() is some(spare) { on.push(spare) }
      }
      :add(offset) => {
        _ = build.add_blade(offset)
        if on.size < room { on.push(offset) }
      }
      :move(index, offset) => if index < on.size {
        build.move_blade(index, offset)
        on[index] = offset
      }
      :hold(index) => if index < on.size { build.move_blade(index, on[index]) }
      :remove(index) => if index < on.size {
        build.remove_blade(index)
        on.remove(index)
      }
      :bolt_down => build.bolt_down()
    }

    if deed == :bolt_down or (deed is not :choose(_) and on != before) { spares.clear() }
    expect build.loose == on and build.aside == spares.reversed()
  }
}

test "a press takes a blade that's within reach, or the nearest once they're all on" {
  expect build_with([]).blade_at(700) is none
  expect build_with([700, 1400]).blade_at(1520) == 1
  expect build_with([700, 1400]).blade_at(1521) is none
  expect build_with([700, 1400, 3300, 2100]).blade_at(121) == 2
  expect build_with([700, 1400, 3300, 2100]).blade_at(120) is none
}

test "going clockwise visits every blade, even two at one angle" {
  build = build_with([2000, 700, 3000, 700])
  expect [0, 1, 2, 3].map(index => build.next_clockwise(index)) == [2, 3, 1, 0]
}

test "blades overlap each other, and the first on either side" {
  expect not build_with([180, 360, 2000, 3420]).has_overlap()
  expect build_with([179]).has_overlap() and build_with([3421]).has_overlap()
  crowded = build_with([900, 2000, 900])
  expect crowded.overlaps(0) and not crowded.overlaps(1) and crowded.overlaps(2)
}

test "a brace stops at the nearer end of its swing" {
  (asked, expected) = each((650, 650), (20, 50), (-300, 50), (1900, 1800), (2800, 50))
  var build = build_with([])
  build.open_brace(1, asked)
  expect build.braces.map(brace => Int(brace.opening)) == [folded, expected]
}

test "a hub is finished once its blades are apart and both braces are open" {
  var build = build_with([2900, 700, 2100, 750])
  build.open_brace(0, 610)
  build.open_brace(1, 580)
  expect build.finish() is none
  build.move_blade(3, 1400)
  expect build.finish()?.gaps() == [700, 700, 700, 800, 700]
  build.open_brace(1, 0)
  expect build.finish() is none
}
