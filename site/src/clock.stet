// Just one tab runs the clock, which is the one that was last used. The carriers go with the clock,
// since if each tab had its own, every new tab would save them a walk home. Both are stored apart
// from the saved game.
import browser
import json { Json }
import page
import storage
import ./game
import ./rules/carriers { Traffic }

// The carriers as the latest beat left them, and which game that was in.
data Underway { era: Size = 0, traffic: Traffic = Traffic() }
Underway is Json

// Who has the clock before any tab is opened, and once the tab that had it is closed.
const nobody = ""

var this_tab = page.uuid()

live holder = storage.slot("paddies-clock", Text(nobody), shows_notice: false)
live underway = storage.slot("paddies-carriers", Underway {}, shows_notice: false)

pub live is_ours = @holder.value == @this_tab

// A tab that slept may not have heard that it lost the clock.
pub fn is_still_ours() -> Bool {
  @holder.read_again()
  @is_ours
}

pub fn take_over() {
  if is_still_ours() { return }
  @holder.set(@this_tab)
  game.read_again()
}

// These are captured, since a dialog keeps its keys to itself. A screen reader may only click.
pub fn take_over_on_use() {
  window.on_pointerdown(_ => take_over(), capture: true)
  window.on_click(_ => take_over(), capture: true)
  window.on_keydown(_ => take_over(), capture: true)
}

pub fn give_up() {
  if is_still_ours() { @holder.set(nobody) }
}

pub fn traffic() -> Traffic {
  @underway.read_again()
  if @underway.value.era == game.era { @underway.value.traffic } else { Traffic() }
}

pub fn keep_traffic(traffic: Traffic) { @underway.set(Underway { era: game.era, traffic }) }

task follow_the_tab {
  // With no tab to take over from, as after a reload, the carriers start from home.
  if @holder.value == nobody { keep_traffic(Traffic()) }
  take_over()
  document.on_visibilitychange(_ => if Window.is_visible() { take_over() })
  window.on_pagehide(_ => give_up())
}
