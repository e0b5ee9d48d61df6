// Buying a town's charter, at the price that the player saw.
import widgets/toasts
import ./fingers
import ./game
import ./rules/ledger { Ledger }
import ./rules/reign { NoSale, Reign, smallest_farm }
import ./rules/towns { Town }

// A tab that slept catches up as soon as it's used, and redraws its prices before a button hears
// the press. This is what it showed just before that.
var in_sight = Ledger()

pub live price_in_sight = @in_sight.price()

pub fn note_offers() { @in_sight = game.ledger }

// Catching up may take away the button that was pressed, which then gets no click.
pub fn explain_if_gone(town: Town) {
  if game.ledger.has_charter(town) and not @in_sight.has_charter(town) {
    complain(town, :already_bought, 0)
  }
}

pub fn buy(town: Town, shown: Size, now: F64) {
  reserved = fingers.reserved_rice(now)
  if game.buy_charter(town, shown, reserved) is some(refusal) { complain(town, refusal, reserved) }
  note_offers()
}

fn complain(town: Town, refusal: NoSale, reserved: Size) {
  message = match refusal {
    :already_bought => "{town.label} already has its charter."
    :price_changed(price) => "The price is now {price.with_commas()} sacks, so nothing was bought."
    :too_poor(price) => "That takes {price.with_commas()} sacks of rice, and you have {max(game.rice - reserved, 0).with_commas()}."
    :leaves_too_little =>
      "Keep {smallest_farm} sacks, in store or built, so that you can go on farming."
  }

  toasts.show(message, kind: :warning)
}
