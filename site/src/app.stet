import icons { Icon }
import widgets/tooltips
import ./board { Board }
import ./commands
import ./hand
import ./rules/land

view Page() {
  <main class="game" on.keydown={commands.hear(event)}>
    <header><h1>"The Ever Roomier Paddies"</h1></header>
    <div class="stage">
      <Board/>
      <div class="corner bottom left">
        <button
          class="icon"
          aria-label="Glide to the shrine"
          data-tip="Glide to the shrine"
          on.click={commands.run(:go_home)}
        >
          <Icon name={icons.locate_fixed}/>
        </button>
      </div>
    </div>
    <aside>
      <p id="place">
        if hand.plot is some(plot) { "Ring {land.ring(plot)}" } else { "Beyond the border" }
      </p>
    </aside>
    <tooltips.Tooltips/>
  </main>
}
