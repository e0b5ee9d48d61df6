// Buying a town's charter, at the price that the player saw.
//
// A tab that slept shows old prices, and catches up as soon as it's used. So a press is heard in
// this order, and the page may be redrawn between any two steps:
// 1. `note_offers`, on the window, keeps the ledger that was in sight.
// 2. The clock's listener, which app.stet adds after that one, takes the clock and reads the save.
// 3. The button keeps the price from step 1, since another tab may raise it before the click. If
//    step 2 took the button away, its row calls `explain_if_gone`.
// 4. The click asks for that price, and the sale is refused if it's no longer right.
import browser
import widgets/toasts
import ./fingers
import ./game
import ./rules/ledger { Ledger }
import ./rules/reign { NoSale, Reign, smallest_farm }
import ./rules/towns { Town }

var in_sight = Ledger()

pub fn note_offers_on_use() {
  window.on_pointerdown(_ => note_offers(), capture: true)
  window.on_keydown(_ => note_offers(), capture: true)

  // A screen reader may only click. A pointer's click was aimed at what showed when it went down.
  window.on_click(event => if event.detail <= 0 { note_offers() }, capture: true)
}

fn note_offers() { @in_sight = game.ledger }

// The press of one town's button.
pub helper sale(town: Town) {
  var price_pressed: Size? = none

  pub fn press() { @price_pressed = @in_sight.price() }
  pub fn cancel() { @price_pressed = none }
  pub fn click(now: F64) { buy(town, @price_pressed.take() else @in_sight.price(), now) }
}

// A button that has gone gets no click.
pub fn explain_if_gone(town: Town) {
  if game.ledger.has_charter(town) and not @in_sight.has_charter(town) {
    complain(town, :already_bought, 0)
  }
}

fn buy(town: Town, shown: Size, now: F64) {
  reserved = fingers.reserved_rice(now)
  if game.buy_charter(town, shown, reserved) is some(refusal) { complain(town, refusal, reserved) }
  note_offers()
}

fn complain(town: Town, refusal: NoSale, reserved: Size) {
  message = match refusal {
    :already_bought => "{town.label} already has its charter."
    :price_changed(price) => "The price is now {price.with_commas()} sacks, so nothing was bought."
    :too_poor(price) => "That takes {price.with_commas()} sacks of rice, and you have {max(game.rice - reserved, 0).with_commas()}."
    :leaves_too_little =>
      "Keep {smallest_farm} sacks, in store or built, so that you can go on farming."
  }

  toasts.show(message, kind: :warning)
}
