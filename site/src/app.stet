import widgets/toasts
import widgets/tooltips
import ./board { Board }
import ./commands
import ./game
import ./hand
import ./panels/corners { Corners }
import ./panels/toolbar { Toolbar }
import ./rules/land

view Page() {
  <main class="game" on.keydown={commands.hear(event)}>
    <header>
      <h1>"The Ever Roomier Paddies"</h1>
      <p class="store"><strong id="rice">{game.rice.with_commas()}</strong> " in store"</p>
    </header>
    <Toolbar/>
    <div class="stage"><Board/><Corners/></div>
    <aside>
      <p id="place">
        if hand.plot is some(plot) { "Ring {land.ring(plot)}" } else { "Beyond the border" }
      </p>
    </aside>
    <toasts.ToastList/>
    <tooltips.Tooltips/>
  </main>
}
