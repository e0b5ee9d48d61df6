import widgets/toasts
import widgets/tooltips
import ./board { Board }
import ./bustle
import ./commands
import ./game
import ./panels/corners { Corners }
import ./panels/drift { Drift }
import ./panels/guide { Guide }
import ./panels/inspector { Inspector }
import ./panels/rings { Rings }
import ./panels/scroll { Scroll }
import ./panels/toolbar { Toolbar }

view Page() {
  <main class="game" on.keydown={commands.hear(event)}>
    <header>
      <h1>"The Ever Roomier Paddies"</h1>
      <dl class="store">
        <div><dt>"sacks in store"</dt><dd id="rice">{game.rice.with_commas()}</dd></div>
        <div><dt>"a minute"</dt><dd id="rate">"+{bustle.sacks_a_minute.with_commas()}"</dd></div>
      </dl>
    </header>
    <Toolbar/>
    <div class="stage"><Board/><Corners/></div>
    <aside>
      <Scroll/>
      <Inspector/>
      <Drift/>
      <Rings/>
    </aside>
    <Guide/>
    <toasts.ToastList/>
    <tooltips.Tooltips/>
  </main>
}
