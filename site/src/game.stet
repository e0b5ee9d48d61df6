// The game in progress, which is kept in the browser.
import storage
import widgets/toasts
import ./rules/carriers { Delivery }
import ./rules/cord { Cord }
import ./rules/decrees { Decree }
import ./rules/estate { Refusal }
import ./rules/land { Plot }
import ./rules/lanterns
import ./rules/layout { Layout, Piece }
import ./rules/reign { NoSale, Reign }
import ./rules/survey { Survey }
import ./rules/towns { Town }
import ./rules/trade { Trade }
import ./rules/twins

live slot = storage.slot("paddies", Reign())

pub live layout = @slot.value.estate.layout
pub live rice = @slot.value.estate.rice()
pub live fulfilled = @slot.value.fulfilled
pub live decree = @slot.value.decree()
pub live era = @slot.value.era
pub live ledger = @slot.value.ledger
pub live survey = Survey(@layout)
pub live trade = Trade(@layout)
pub live lit = Town.all.filter(town => lanterns.is_lit(@ledger, @trade, town))
pub live is_festival = lanterns.is_festival(@ledger, @trade)
pub live twin_lanes = twins.find(@survey)

task warn_if_unreadable {
  if @slot.is_unreadable {
    toasts.show(
      "Your saved game couldn't be read, so this is a new one.",
      kind: :error,
      duration: 0s,
    )
  }
}

// These three change the land. They're called by way of history.stet, so that Undo keeps up.
pub fn lay(plot: Plot, piece: Piece) -> Refusal? { @slot.change(it => it.estate.lay(plot, piece)) }
pub fn clear(plot: Plot) { @slot.change(it => it.estate.clear(plot)) }
pub fn restore(wanted: Layout) { @slot.change(it => it.estate.restore(wanted)) }

// A tab that slept may not have heard that its game is over.
pub fn receive(deliveries: [Delivery]) {
  grown_in = @era
  @slot.change(it => if it.era == grown_in { it.receive(deliveries) })
}

pub fn take_reward(asked: Decree, cord: Cord?) { @slot.change(it => it.take_reward(asked, cord)) }

pub fn buy_charter(town: Town, shown: Size, reserved: Size) -> NoSale? {
  @slot.change(it => it.buy_charter(town, shown, reserved: reserved))
}

pub fn start_over() {
  @slot.change(it => it = Reign { ..Reign(), era: it.era + 1 })
}

// A tab that slept may have missed another's saves.
pub fn read_again() { @slot.read_again() }
