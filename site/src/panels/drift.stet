// A chart of the widest twin lanes, with the steps between them drawn to scale.
import ../game
import ../rules/twins { Twins }

const chart_width = 240.0
const chart_height = 76.0

pub view Drift() {
  <section class="sheet" aria-labelledby="drift-title">
    <h2 id="drift-title">"Twin lanes"</h2>
    if game.twin_lanes.first() is some(widest) {
      walked = (widest.rungs.size - 1).with_noun("step", "steps")
      <Chart lanes={widest}/>
      <p id="drift">
        "After {walked} straight ahead, two carriers are "
        <strong>"{widest.widest_gap()} steps apart"</strong> ". On flat land they'd still be 1."
      </p>
    } else {
      <p id="drift">
        "None just now. Run straight lanes the same way from two hamlets that share a side, "
        "each to its own granary."
      </p>
    }
  </section>
}

// How far across the chart a rung is, and half its height.
fn rung_at(lanes: Twins, at: Size) -> (F64, F64) {
  x = 14.0 + (chart_width - 28.0) * F64(at) / F64(lanes.rungs.size - 1)
  (x, (chart_height / 2.0 - 4.0) * F64(lanes.rungs[at].gap) / F64(lanes.widest_gap()))
}

fn lane_points(lanes: Twins, side: F64) -> Text {
  var points = List<Text>()
  for at in 0..lanes.rungs.size {
    (x, half) = rung_at(lanes, at)
    points.push("{x},{side * half}")
  }

  points.join(" ")
}

view Chart(lanes: Twins) {
  <svg
    viewBox="0 {-chart_height / 2.0} {chart_width} {chart_height}"
    role="img"
    aria-label="The steps between the lanes"
  >
    <polyline points={lane_points(lanes, 1.0)}/>
    <polyline points={lane_points(lanes, -1.0)}/>
    for at, rung in lanes.rungs key at {
      (x, half) = rung_at(lanes, at)
      <line x1={x} x2={x} y1={-half} y2={half}/>
      <circle cx={x} r="8"/>
      <text class="gap" x={x} y="3.6">"{rung.gap}"</text>
    }
  </svg>
}
