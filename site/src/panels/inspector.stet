// Describes the measuring cord if it's out, and otherwise the outlined tile.
import ../game
import ../measuring
import ../outline
import ../rules/land
import ../rules/report

pub view Inspector() {
  <section class="sheet inspector" aria-label="Report">
    if measuring.stretched is some(cord) {
      <header>
        <h2 id="piece">{report.in_steps(cord.length())}</h2>
        <span id="place" class="muted">"By the cord"</span>
      </header>
      <p id="report">{cord.description()}</p>
    } else if outline.plot is some(plot) {
      <header>
        <h2 id="piece">{report.title(game.survey, plot)}</h2>
        <span id="place" class="muted">"Ring {land.ring(plot)}"</span>
      </header>
      <p id="report">{report.sentences(game.survey, game.trade, plot).join(" ")}</p>
    } else {
      <header>
        <h2 id="piece">"The wilds"</h2>
        <span id="place" class="muted">"Beyond the border"</span>
      </header>
      <p id="report">"They go on for ever, but they aren't yours."</p>
    }
  </section>
}
