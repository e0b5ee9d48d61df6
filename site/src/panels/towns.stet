// The eight towns, and what each needs next.
import icons { Icon }
import ../charters
import ../game
import ../roaming
import ../rules/lanterns
import ../rules/ledger { appetite }
import ../rules/towns { Town }

pub view Towns() {
  <section class="sheet" aria-labelledby="towns-title">
    <header>
      <h2 id="towns-title">"Towns"</h2>
      <span id="lanterns" role="status" class={if game.is_festival { "festival" } else { "muted" }}>
        if game.is_festival { "Festival! " }
        "{game.lit.size} of {Town.all.size} lanterns"
      </span>
    </header>
    <ul>
      for town in Town.all { <Row town={town}/> }
    </ul>
  </section>
}

view Row(town: Town) {
  live rate = ledger.town_rate(game.survey, town)
  live is_served = town.has_market(game.layout) and game.survey.carriers_to(town.gate) > 0

  <li
    id="town-{town.name}"
    tabindex="-1"
    on.pointerdown={charters.explain_if_gone(town)}
    on.keydown={charters.explain_if_gone(town)}
  >
    <button
      class="icon"
      aria-label="Glide to {town.label}"
      data-tip="Glide to {town.label}"
      on.click={roaming.travel_to(town.gate, event)}
    >
      <Icon name={icons.map_pin}/>
    </button>
    <strong><span class="lantern" class.lit={game.lit.has(town)}></span>{town.label}</strong>
    <small class="need">
      {lanterns.next_need(game.ledger, game.trade, town, @is_served).words()}
    </small>
    if game.ledger.is_fed(town) {
      <span class="sacks">"Fed with {appetite}"</span>
    } else if game.ledger.has_charter(town) {
      <span class="sacks">"{game.ledger.sacks(town)} of {appetite}"</span>
      <small class="rate">"+{@rate.with_commas()} a minute"</small>
    } else {
      <Offer town={town}/>
    }
  </li>
}

view Offer(town: Town) {
  live price = game.ledger.price().with_commas()
  live sale = charters.sale(town)

  <button
    class="offer small"
    class.too-dear={game.ledger.price() > game.rice}
    aria-label="Buy for {@price}: {town.label}'s charter"
    on.pointerdown={@sale.press()}
    on.keydown={if not event.repeat { @sale.press() }}
    on.pointercancel={@sale.cancel()}
    on.blur={@sale.cancel()}
    on.click={@sale.click(event.time_stamp)}
  >
    "Buy for {@price}"
  </button>
}
