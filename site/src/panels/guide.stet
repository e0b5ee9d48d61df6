// How to play, what the decrees have shown so far, and the way to start over.
import widgets/dialog
import widgets/shortcuts
import ../commands
import ../game
import ../hand
import ../rules/decrees { Decree }
import ../viewpoint

pub var is_open = false

pub fn open() {
  hand.drop_press()
  @is_open = true
}

action start_over() {
  skip if running

  detail = "Your buildings, your rice, your charters and your decrees will be gone."
  if not await dialog.confirm(
    "Start over?",
    detail: detail,
    accept: "Erase and start over",
    is_destructive: true,
  ) {
    return
  }

  game.start_over()
  viewpoint.reset()
  hand.choose(:look)
  @is_open = false
}

pub view Guide() {
  if @is_open {
    <dialog.Dialog class="guide" aria-labelledby="guide-title" on.close={@is_open = false}>
      <h2 id="guide-title" tabindex="-1" autofocus>"A land with room to spare"</h2>
      <p>
        "Every plot is a square of the same size, and five of them meet at each corner. "
        "They only look smaller toward the rim. Glide over to one and see."
      </p>
      <Rules/>
      <TownRules/>
      <Lessons/>
      <details>
        <summary>"Keys"</summary>
        <p>
          "The arrows step from plot to plot, and Enter uses the tool on the one that's outlined."
        </p>
        <shortcuts.Sheet commands={commands.all}/>
      </details>
      <footer>
        <button class="ghost danger" on.click={start_over()}>"Start over"</button>
        <button class="primary" on.click={@is_open = false}>"Back to the fields"</button>
      </footer>
    </dialog.Dialog>
  }
  <dialog.ConfirmDialog/>
}

view Rules() {
  <ul>
    <li><strong>"Water"</strong> " runs from springs along canals, and soaks two paddies deep."</li>
    <li>
      <strong>"Hamlets"</strong> " work the flooded paddies within three steps. "
      "Those that share a side are a village, and pool their rice."
    </li>
    <li>
      <strong>"Carriers"</strong>
      " take up to six sacks to the granary that's the fewest steps away, "
      "over lanes, bridges and hamlets. A village's carriers set out together."
    </li>
    <li><strong>"Ducks"</strong> " double the rice of any paddy that hedges or water enclose."</li>
    <li id="long-strokes">
      <strong>"Long strokes"</strong>
      " run on. Drag what you're laying out near the rim and hold it there, "
      "and the land slides to you. "
      "Move along the rim to steer, and move in or let go to stop. Clear never runs on."
    </li>
    <li><strong>"Clearing"</strong> " a plot gives back all that it cost, so try anything."</li>
  </ul>
}

view TownRules() {
  <h3>"The border towns"</h3>
  <ul id="town-rules">
    <li>
      <strong>"Eight towns"</strong>
      " lie just beyond the border, and signs on the rim point to their gates. "
      "A granary on a gate is that town's market."
    </li>
    <li>
      <strong>"Charters"</strong> " are sold in the Towns panel, with no refunds. "
      "The first costs 50 sacks, and each later one twice the last. "
      "You have to keep 40 sacks, in store or built."
    </li>
    <li>
      <strong>"A chartered town"</strong>
      " takes the rice that reaches its market, until it's fed with 300 sacks. "
      "Carriers only go there if it's their nearest granary."
    </li>
    <li>
      <strong>"Lanterns"</strong> " are lit while a road joins one fed town's market to another's. "
      "Light all eight, and join them all, for a festival."
    </li>
  </ul>
}

view Lessons() {
  if game.fulfilled > 0 {
    <details>
      <summary>"What you've found out"</summary>
      <ol class="lessons">
        for decree in Decree.all.filter(it => Int(it) < game.fulfilled) {
          <li>{decree.lesson()}</li>
        }
      </ol>
    </details>
  }
}
