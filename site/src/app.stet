import widgets/dialog
import widgets/toasts
import widgets/tooltips
import ./aim { Aim, Vantage }
import ./board { Board }
import ./bookmark
import ./bustle
import ./buttons
import ./charters
import ./clock
import ./commands
import ./fingers
import ./game
import ./hand
import ./history
import ./outline
import ./panels/corners { Corners }
import ./panels/drift { Drift }
import ./panels/guide { Guide }
import ./panels/inspector { Inspector }
import ./panels/rings { Rings }
import ./panels/scroll { Scroll }
import ./panels/signs { Signs }
import ./panels/toolbar { Toolbar }
import ./panels/towns { Towns }
import ./panels/waiting { Waiting }
import ./plane/camera { Camera }
import ./pointing
import ./rim { RunOn }
import ./rules/carriers { Delivery, Traffic }
import ./rules/decrees { Decree }
import ./rules/estate { Estate }
import ./rules/land { Plot }
import ./rules/layout { Layout }
import ./rules/ledger { Ledger }
import ./rules/reign { Reign }
import ./viewpoint
import ./work

// The claims here cover every handler and task of the page, including any that's added later.

// What's built changes only by a tool, by Undo or Redo, by a second finger that takes a stroke
// back, or by starting over after a yes. The clock stores only its own two keys.
claim never uses Storage.set except [
  history.lay,
  history.clear,
  game.receive,
  game.take_reward,
  game.buy_charter,
  history.undo_stroke,
  history.redo_stroke,
  bookmark.go_back,
  game.start_over,
  clock.take_over,
  clock.give_up,
  clock.keep_traffic,
]

claim never uses Layout.put except [work.use_on, Layout.starter]
claim never uses Estate.restore except [history.undo_stroke, history.redo_stroke, bookmark.go_back]
claim before bookmark.go_back() { fingers.may_be_joined returned true }
claim before game.start_over() { dialog.confirm returned true }

// A tool lays only on a plot that was aimed at: the outlined one for Enter, or one from a press.
claim before Estate.lay(_, plot, _) { was_aimed_at(plot) }

// The same goes for Clear, whose press clears nothing once the view has moved, whatever moved it.
claim before Estate.clear(_, plot) {
  outline.settled_plot returned some(plot) or was_in_view_of_press(plot)
}

// An aim gives plots only in the view of its press, so it has to be told the truth about the view.
claim never uses Aim.new except [hand.press]
claim before Aim.clicked(_, now) { is_present_view(now) }
claim before Aim.drag_to(_, now, _) { is_present_view(now) }
claim before Aim.slide(_, now, _, _) { is_present_view(now) }

// A stroke is taken only to a plot that was looked up at a point of the disk.
claim before Aim.drag_to(_, _, target) { pointing.target_at returned target }

// Only a slide, or a move with the left button down, takes a stroke any farther.
claim before Aim.drag_to(_, _, _) {
  buttons.during returned :left_down or RunOn.advance returned some(_)
}

// The land slides only as an aim has worked out, and only when a run-on says that it's time.
claim before viewpoint.slide_to(slid) { was_slid(slid) }
claim before Aim.slide(_, _, _, _) { RunOn.advance returned some(_) }

// Rice comes only from a decree's reward, or from what a beat has just delivered.
claim never uses Estate.earn except [Reign.receive, Reign.take_reward]
claim never uses Ledger.feed except [Reign.receive]
claim never uses Traffic.advance except [bustle.beat]

claim before game.receive(deliveries) { deliveries == bustle.deliveries }
claim before Reign.receive(_, deliveries) { were_delivered(deliveries) }
claim before Estate.earn(_, sacks) { Ledger.feed returned sacks or Decree.progress returned _ }

// A charter is granted and paid for only by a sale.
claim never uses Reign.buy_charter except [charters.buy]
claim never uses Ledger.grant_charter except [Reign.buy_charter]
claim never uses Estate.pay except [Reign.buy_charter]

// A tab has to have found that it has the clock before it moves the carriers.
claim before Traffic.advance(_, _) { clock.is_still_ours returned true }

spec fn were_delivered(deliveries: [Delivery]) -> Bool {
  any Traffic.advance(_, _) returned arrived { deliveries == arrived }
}

spec fn was_aimed_at(plot: Plot) -> Bool {
  outline.settled_plot returned some(plot)
    or Aim.clicked returned some(plot)
    or any Aim.drag_to(_, _, _) returned plots { plots.has(plot) }
}

spec fn was_in_view_of_press(plot: Plot) -> Bool {
  (any Aim.clicked(aim, now) returned clicked { clicked == plot and now == aim.pressed_in })
    or (any Aim.drag_to(aim, now, _) returned plots { plots.has(plot) and now == aim.pressed_in })
}

spec fn is_present_view(now: Vantage) -> Bool {
  (any pointing.vantage_of(_) returned seen { identical(seen, now) })
    or (any pointing.present_vantage() returned seen { identical(seen, now) })
}

spec fn was_slid(camera: Camera) -> Bool {
  any Aim.slide(_, _, _, _) returned slid { identical(slid, some(camera)) }
}

// Listeners run in the order that they're added. The top of charters.stet says why that matters.
task listen_for_use {
  charters.note_offers_on_use()
  clock.take_over_on_use()
}

view Page() {
  // There's room in sight for only one of the two, and a decree is about the twin lanes.
  live leads_with_lanes = game.fulfilled <= Int(Decree.lanes)

  <main
    class="game"
    on.keydown={commands.hear(event)}
    on.pointerdown={fingers.press(event)}
    on.pointerup={fingers.lift(event)}
    on.pointercancel={fingers.lift(event)}
  >
    <header>
      <div class="title"><h1>"The Ever Roomier Paddies"</h1><Waiting/></div>
      <dl class="store">
        <div><dt>"sacks in store"</dt><dd id="rice">{game.rice.with_commas()}</dd></div>
        <div><dt>"a minute"</dt><dd id="rate">"+{bustle.sacks_a_minute.with_commas()}"</dd></div>
      </dl>
    </header>
    <Toolbar/>
    <div class="stage"><Board/><Signs/><Corners/></div>
    <aside>
      <Scroll/>
      <Inspector/>
      if @leads_with_lanes { <Drift/> }
      <Towns/>
      if not @leads_with_lanes { <Drift/> }
      <Rings/>
    </aside>
    <Guide/>
    <toasts.ToastList/>
    <tooltips.Tooltips/>
  </main>
}
