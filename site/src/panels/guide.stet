// How to play, what the decrees have shown so far, and the way to start over.
import widgets/dialog
import widgets/shortcuts
import ../commands
import ../game
import ../hand
import ../rules/decrees { Decree }
import ../viewpoint

pub var is_open = false

pub fn open() {
  hand.let_go()
  @is_open = true
}

action start_over() {
  skip if running

  detail = "Your buildings, your rice and your decrees will be gone."
  if not await dialog.confirm(
    "Start over?",
    detail: detail,
    accept: "Erase and start over",
    is_destructive: true,
  ) {
    return
  }

  game.start_over()
  viewpoint.reset()
  hand.choose(:look)
  @is_open = false
}

pub view Guide() {
  if @is_open {
    <dialog.Dialog class="guide" aria-labelledby="guide-title" on.close={@is_open = false}>
      <h2 id="guide-title" tabindex="-1" autofocus>"A land with room to spare"</h2>
      <p>
        "Every plot is a square of the same size, and five of them meet at each corner. "
        "They only look smaller toward the rim. Glide over to one and see."
      </p>
      <Rules/>
      <Lessons/>
      <details>
        <summary>"Keys"</summary>
        <p>
          "The arrows step from plot to plot, and Enter uses the tool on the one that's outlined."
        </p>
        <shortcuts.Sheet commands={commands.all}/>
      </details>
      <footer>
        <button class="ghost danger" on.click={start_over()}>"Start over"</button>
        <button class="primary" on.click={@is_open = false}>"Back to the fields"</button>
      </footer>
    </dialog.Dialog>
  }
  <dialog.ConfirmDialog/>
}

view Rules() {
  <ul>
    <li><strong>"Water"</strong> " runs from springs along canals, and soaks two paddies deep."</li>
    <li>
      <strong>"Hamlets"</strong> " work the flooded paddies within three steps. "
      "Those that share a side are a village, and pool their rice."
    </li>
    <li>
      <strong>"Carriers"</strong>
      " take up to six sacks to the granary that's the fewest steps away, "
      "over lanes, bridges and hamlets. A village's carriers set out together."
    </li>
    <li><strong>"Ducks"</strong> " double the rice of any paddy that hedges or water enclose."</li>
    <li><strong>"Clearing"</strong> " a plot gives back all that it cost, so try anything."</li>
  </ul>
}

view Lessons() {
  if game.fulfilled > 0 {
    <details>
      <summary>"What you've found out"</summary>
      <ol class="lessons">
        for decree in Decree.all.filter(it => Int(it) < game.fulfilled) {
          <li>{decree.lesson()}</li>
        }
      </ol>
    </details>
  }
}
