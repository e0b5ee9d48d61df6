// The ruler's current decree.
import ../game
import ../measuring
import ../rules/decrees { Decree }

pub view Scroll() {
  <section class="sheet scroll" aria-label="The ruler's decree" tabindex="-1">
    if game.decree is some(decree) { <Current decree={decree}/> } else { <Ending/> }
  </section>
}

view Current(decree: Decree) {
  live progress = decree.progress(game.survey, measuring.pegged)
  live is_met = @progress == decree.goal

  <header>
    <h2 id="decree">{decree.title}</h2>
    <span class="seal" class.met={@is_met} title="Decree {Int(decree) + 1} of {Decree.all.size}">
      "{Int(decree) + 1}/{Decree.all.size}"
    </span>
  </header>
  <p id="order" role="status">
    if @is_met { <strong>"Done. "</strong> {decree.lesson()} } else { <q>{decree.order()}</q> }
  </p>
  if @is_met {
    <button class="primary" on.click={game.take_reward(decree, measuring.pegged)}>
      "Take {decree.reward} sacks"
    </button>
  } else {
    <div class="progress">
      <progress max={decree.goal} value={@progress} aria-label="Progress"></progress>
      <span id="progress">"{@progress} of {decree.goal} {decree.unit}"</span>
    </div>
  }
}

view Ending() {
  <header>
    <h2 id="decree">"The ruler is content"</h2>
    <span class="seal met">"✓"</span>
  </header>
  <p id="order" role="status">
    <q>
      "I meant to give you a garden, and it seems I gave you a province. Keep it. "
      "Now look to the eight towns on your border. While all are fed and joined by road, there shall be a festival."
    </q>
  </p>
}
