// A chart of how much land each ring holds, and how much of it is built on.
import ../game
import ../outline
import ../rules/land
import ../rules/layout { Layout }

const sizes: List<Int> =
  List.filled_by(land.radius + 1, ring => { land.plots.count(plot => land.ring(plot) == ring) })

// On flat land, the ring that's n steps out has 4n squares.
const flat_total = 1 + 2 * land.radius * (land.radius + 1)

fn built_in(layout: Layout, ring: Int) -> Int {
  land.plots.count(plot => land.ring(plot) == ring and layout.at(plot) != :meadow)
}

pub view Rings() {
  <section class="sheet" aria-labelledby="rings-title">
    <h2 id="rings-title">"Six steps of land"</h2>
    <ol class="rings">
      for ring in 1..=land.radius { <Ring ring={ring} built={built_in(game.layout, ring)}/> }
    </ol>
    <p id="total">
      "With the shrine, that's " <strong>"{land.plot_count} plots"</strong>
      ". On flat land it would be {flat_total}."
    </p>
  </section>
}

view Ring(ring: Int, built: Int) {
  <li class.current={outline.plot is some(plot) and land.ring(plot) == ring}>
    <span>"Ring {ring}"</span>
    <span class="track">
      <span class="bar" style.width="{100.0 * F64(sizes[ring]) / F64(sizes[land.radius])}%">
        <span class="built" style.width="{100 * built / sizes[ring]}%"></span>
      </span>
    </span>
    <span class="count">"{built} of {sizes[ring]}"</span>
  </li>
}
