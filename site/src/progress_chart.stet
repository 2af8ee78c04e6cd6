// A line through a recipe's average marks, batch by batch.
import ../../share/fraction { Fraction }
import ../../share/tasting { highest_mark, lowest_mark }

pub data Point { key batch_number: Int, average: Fraction }

// Any more would crowd their labels on a phone.
const most_points = 8

pub view ProgressChart(points: [Point]) {
  live shown: List<Point> = points[max(0, points.size - most_points)..]

  <svg class="progress" role="img" aria-label="Average mark by batch: {describe(@shown)}">
    for mark in lowest_mark..=highest_mark by 2 {
      y = down(F64(mark))
      <line class="rule" x1="20" x2="100%" y1={y} y2={y}/>
      <text class="label" x="4" y={y + 4}>{mark}</text>
    }
    for i in 1..@shown.size {
      <line
        class="trend"
        x1="{across(i - 1, @shown.size)}%"
        y1={down(@shown[i - 1].average.to_float())}
        x2="{across(i, @shown.size)}%"
        y2={down(@shown[i].average.to_float())}
      />
    }
    for i, point in @shown {
      (x, y) = (across(i, @shown.size), down(point.average.to_float()))
      <circle cx="{x}%" cy={y} r="6"/>
      <text class="value" x="{x}%" y={y - 13}>{point.average.text()}</text>
      <text class="label batch" x="{x}%" y="220">"No. {point.batch_number}"</text>
    }
  </svg>
}

// In percent of the width, which leaves room for the scale.
fn across(position: Int, count: Int) -> Int { 6 + 94 * (2 * position + 1) / (2 * count) }

// In pixels from the top.
fn down(mark: F64) -> Int {
  (30.0 + (F64(highest_mark) - mark) * 20.0).round().to_int_clamped(0, 230)
}

fn describe(points: [Point]) -> Text {
  points.map(point => "{point.average.text()} for batch {point.batch_number}").join(", ")
}
