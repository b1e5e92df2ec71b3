// A dot for each flight's mark. Places are in percent of the chart, so that its dots and figures
// keep their size on any screen.
import ../rules/marks { Mark, perfect }
import ../rules/progress { Verdict, halves_text, sample_size }

// However long the logbook, each of the two tens that are compared gets this much of the width.
const least_sample_width = 20.0

// The bottom of the scale.
fn floor_of(earned: [Mark]) -> Int { min((earned.min() else 0) / 20 * 20, 80) }

fn tick_spacing(floor: Int) -> Int {
  if floor >= 80 { 5 } else if floor >= 40 { 10 } else { 20 }
}

fn depth_of(mark: F64, floor: Int) -> F64 { 100.0 * (F64(perfect) - mark) / F64(perfect - floor) }

// The middle of the column that's given to one of `count` flights.
fn across(index: Int, count: Int) -> F64 {
  column = 100.0 / F64(count)
  end_column = least_sample_width / F64(sample_size)
  if column >= end_column { return column * (F64(index) + 0.5) }
  if index < sample_size { return end_column * (F64(index) + 0.5) }
  if index >= count - sample_size { return 100.0 - end_column * (F64(count - index) - 0.5) }
  middle_column = (100.0 - 2.0 * least_sample_width) / F64(count - 2 * sample_size)
  least_sample_width + middle_column * (F64(index - sample_size) + 0.5)
}

fn sample_width(count: Int) -> F64 {
  max(100.0 * F64(sample_size) / F64(count), least_sample_width)
}

fn percent(share: F64) -> Text { "{share.round_to(3)}%" }

pub view ProgressChart(earned: [Mark], verdict: Verdict?, title: Str) {
  live floor = floor_of(earned)
  live width = sample_width(earned.size)
  live flights = earned.size.with_noun("flight", "flights")

  <figure>
    <figcaption>"{title}, out of 100"</figcaption>
    <svg class="plot" role="img" aria-label="{title}: {@flights}, on a scale from {@floor} to 100">
      if verdict is not none {
        <rect class="sample" width={percent(@width)} height="100%"/>
        <rect class="sample" x={percent(100.0 - @width)} width={percent(@width)} height="100%"/>
      }
      for tick in @floor..=perfect by tick_spacing(@floor) {
        y = percent(depth_of(F64(tick), @floor))
        <line class="rule" x2="100%" y1={y} y2={y}/>
        <text class="tick" x="-8" y={y}>"{tick}"</text>
      }
      for i, mark in earned key i {
        is_between = sample_size <= i < earned.size - sample_size
        <circle
          class="flight"
          class.between={is_between}
          cx={percent(across(i, earned.size))}
          cy={percent(depth_of(F64(mark), @floor))}
          r={if is_between and earned.size > 100 { 1.75 } else { 3.5 }}
        />
      }
      if verdict is some(found) {
        <Median from={0.0} width={@width} halves={found.first_halves} floor={@floor}/>
        <Median from={100.0 - @width} width={@width} halves={found.latest_halves} floor={@floor}/>
      }
    </svg>
    <div class="ends">
      if verdict is some(found) {
        <span>"First ten" <b>{halves_text(found.first_halves)}</b></span>
        if earned.size > 2 * sample_size {
          <span>"{(earned.size - 2 * sample_size).with_commas()} between"</span>
        }
        <span>"Latest ten" <b>{halves_text(found.latest_halves)}</b></span>
      } else if earned.size == 1 {
        <span>"One flight so far"</span>
      } else {
        <span>"Oldest"</span>
        <span>"Latest"</span>
      }
    </div>
  </figure>
}

view Median(from: F64, width: F64, halves: Int, floor: Int) {
  live y = percent(depth_of(F64(halves) / 2.0, floor))

  <line class="median" x1={percent(from)} x2={percent(from + width)} y1={@y} y2={@y}/>
}
