// A whole game, as it's saved.
import json { Json }
import ./carriers { Delivery }
import ./cord { Cord }
import ./decrees { Decree }
import ./estate { Estate }
import ./layout { Layout, Piece }
import ./ledger { Ledger, has_been_offered, sacks_at, total }
import ./survey { Survey }
import ./towns { Town }

// What a paddy, a hamlet and a granary cost. With less, nothing could ever be earned again.
// The claims give the bare number, so that a slip here fails their proofs.
pub const smallest_farm = 40

// `fulfilled` counts the decrees whose rewards have been taken. `era` counts the times that the
// player has started over, which is how every tab can tell a new game from a change to the old.
pub data Reign { estate: Estate, fulfilled: Size = 0, era: Size = 0, ledger: Ledger = Ledger() }
pub Reign is Json

pub type NoSale =
  | already_bought
  | price_changed(price: Size)
  | too_poor(price: Size)
  | leaves_too_little

pub fn Reign.new() -> Reign { Reign { estate: Estate(Layout.starter()) } }

pub fn Reign.decree(self) -> Decree? { Decree.all.get(@fulfilled) }

// The decree is named, so that asking twice or from two tabs pays only once. It's judged on this
// game's own land, since another tab may have cleared something since the button was drawn.
pub fn Reign.take_reward(edit self, decree: Decree, cord: Cord?) {
  spec is_due =
    old @decree() == decree and decree.progress(Survey(old @estate.layout), cord) >= decree.goal

  claim if is_due {
    @estate.rice() == old @estate.rice() + decree.reward and @fulfilled == old @fulfilled + 1
  } else {
    identical(self, old self)
  }

  claim if is_due { @decree() != decree }

  // Nothing built is lost, and no decree that has been paid comes round again.
  claim @estate.layout == old @estate.layout and identical(@ledger, old @ledger)
  claim if Int(decree) < old @fulfilled { identical(self, old self) }
  claim @fulfilled >= old @fulfilled

  if @decree() != decree { return }
  if decree.progress(Survey(@estate.layout), cord) < decree.goal { return }
  @estate.earn(decree.reward)
  @fulfilled += 1
}

// `shown` is the price that the player saw, and `reserved` is rice that has to stay in the store.
pub fn Reign.buy_charter(edit self, town: Town, shown: Size, reserved: Size = 0) -> NoSale? {
  // A town that has its charter is refused, and a refusal changes nothing, so nobody pays twice.
  claim (result is none)
    == (not old @ledger.has_charter(town)
      and shown == old @ledger.price()
      and shown + reserved <= old @estate.rice()
      and shown + 40 <= old @estate.rice() + old @estate.layout.cost())

  claim if result is none {
    @ledger.has_charter(town) and @estate.rice() == old @estate.rice() - shown
  } else {
    identical(self, old self)
  }

  // Whoever buys one can still clear the land and build the smallest farm.
  claim if result is none {
    @estate.rice() + @estate.layout.cost()
      >= Piece.paddy.cost + Piece.hamlet.cost + Piece.granary.cost
  }

  // Nobody loses anything but the price.
  claim @estate.layout == old @estate.layout and @fulfilled == old @fulfilled and @era == old @era
  claim every other: Town {
    @ledger.sacks(other) == (old @ledger).sacks(other)
      and (other == town or @ledger.has_charter(other) == (old @ledger).has_charter(other))
  }

  price = @ledger.price()
  if @ledger.has_charter(town) { return :already_bought }
  if price != shown { return :price_changed(price) }
  if price > @estate.rice() - reserved { return :too_poor(price) }
  if @estate.worth - price < smallest_farm { return :leaves_too_little }
  @estate.pay(price)
  @ledger.grant_charter(town)
  none
}

// Shares what the carriers have handed over between the towns and the store.
pub fn Reign.receive(edit self, deliveries: [Delivery]) {
  spec delivered = deliveries.sum(it => Int(it.sacks))

  claim every town: Town {
    has_been_offered(old @ledger, @ledger, town, deliveries.sum(it => sacks_at(it, town)))
  }

  // No sack is lost or counted twice, and nobody ends up with less.
  claim @estate.rice() + total(@ledger) == old @estate.rice() + total(old @ledger) + delivered
  claim @estate.rice() >= old @estate.rice()
  claim every town: Town { @ledger.sacks(town) >= (old @ledger).sacks(town) }
  claim @estate.layout == old @estate.layout and @fulfilled == old @fulfilled and @era == old @era

  // With no charters, it all goes to the store.
  claim if (every town: Town { not (old @ledger).has_charter(town) }) {
    @estate.rice() == old @estate.rice() + delivered
  }

  for delivery in deliveries {
    rest = @ledger.feed(delivery)
    @estate.earn(rest)
  }
}
