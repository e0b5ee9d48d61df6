// Helpers that play the page as a person would.
import json
import test_tabs { BrowserTab, css, open_blank_tab, wait }
import ./colors
import ./plane/camera { Camera }
import ./plane/disk { Point }
import ./plane/placing
import ./plane/sight
import ./rules/estate { Estate }
import ./rules/land { Plot }
import ./rules/layout { Layout, Piece, is_spring }
import ./rules/reign { Reign }
import ./rules/towns { Town }

// A tab, with a camera that's kept where the page's own should be.
pub data Player { tab: BrowserTab, camera: Camera }

// The game starts paused, so that the rice only changes when a test means it to.
pub fn Player.new(width: Int = 1280, height: Int = 800, pixel_ratio: F64 = 1.0) -> Player {
  player = Player.unpaused(width: width, height: height, pixel_ratio: pixel_ratio)
  player.tab.press("p")
  wait(200ms)
  player
}

// The same, with the shrine brought to the center.
pub fn Player.at_shrine(width: Int = 1280, height: Int = 800, pixel_ratio: F64 = 1.0) -> Player {
  var player = Player(width: width, height: height, pixel_ratio: pixel_ratio)
  player.center_on_shrine()
  player
}

// A tab that has just been opened, and hasn't been touched.
pub fn Player.unpaused(
  width: Int = 1280,
  height: Int = 800,
  pixel_ratio: F64 = 1.0,
  has_touch: Bool = false,
) -> Player {
  tab = open_blank_tab()
  if has_touch { tab.add_touch_screen() }
  tab.resize(width, height, pixel_ratio: pixel_ratio)
  tab.visit("/")
  tab.set_frame_rate(5)
  Player { tab, camera: sight.opening_camera() }
}

pub fn Player.radius(self) -> F64 { @tab.bounding_box(css("#land")).width / 2.0 }

pub fn Player.pixel(self, seen: Point) -> (F64, F64) {
  radius = @radius()
  ((1.0 + seen.x) * radius, (1.0 - seen.y) * radius)
}

// The point of the disk that's some pixels from another.
pub fn Player.shifted(self, seen: Point, right: F64 = 0.0, up: F64 = 0.0) -> Point {
  seen + Point { x: right, y: up } / @radius()
}

// Where a point of a plot should be in the disk.
pub fn Player.seen(self, plot: Plot, x: F64 = 0.0, y: F64 = 0.0) -> Point {
  sight.frame_of(@camera, plot).apply(placing.on_tile(x, y))
}

pub fn Player.point(self, seen: Point) {
  (x, y) = @pixel(seen)
  @tab.point_at(css("#land"), x, y)
}

pub fn Player.hover(self, plot: Plot) { @point(@seen(plot)) }

pub fn Player.click(self, plot: Plot) { @drag([plot]) }

pub fn Player.click_at(self, seen: Point) {
  @point(seen)
  @tab.pointer_down()
  @tab.pointer_up()
}

pub fn Player.drag(self, plots: [Plot]) {
  @hover(plots[0])
  @tab.pointer_down()
  for plot in plots[1..] { @hover(plot) }
  @tab.pointer_up()
}

pub fn Player.put_finger(self, seen: Point, finger: Int = 1) {
  (x, y) = @pixel(seen)
  @tab.finger_down(css("#land"), x, y, finger: finger)
}

pub fn Player.put_finger_beside_disk(self, finger: Int = 1) {
  (x, y) = @pixel(Point { x: -0.9, y: 0.9 })
  @tab.finger_down(css(".stage"), x, y, finger: finger)
}

pub fn Player.move_finger(self, seen: Point, finger: Int = 1) {
  (x, y) = @pixel(seen)
  @tab.finger_move(css("#land"), x, y, finger: finger)
}

// The finger is left down on the last plot.
pub fn Player.drag_finger(self, plots: [Plot]) {
  @put_finger(@seen(plots[0]))
  for plot in plots[1..] { @move_finger(@seen(plot)) }
}

// Waits for a glide to the plot, which the test has just set off.
pub fn Player.arrive(edit self, plot: Plot) {
  wait(1800ms)
  @camera.glide_to(sight.center_of(plot))
  @camera.finish_glide()
}

pub fn Player.center_on_shrine(edit self) {
  @tab.press("h")
  @arrive(land.shrine)
}

// Where the signs on the rim are. They turn with any move of the land.
pub fn Player.view(self) -> Text { "{@tab.bounding_boxes(css(".sign"))}" }

// The color of the landscape at a point of a plot, as in "#4fa8c9".
pub fn Player.color(self, plot: Plot, x: F64 = 0.0, y: F64 = 0.0) -> Text {
  wait(200ms)
  @landscape_color(@seen(plot, x: x, y: y))
}

// These two read a canvas as it is now, with no wait for the next frame.
pub fn Player.landscape_color(self, seen: Point) -> Text { @color_on("#landscape", seen) }
pub fn Player.life_color(self, seen: Point) -> Text { @color_on("#life", seen) }

fn Player.color_on(self, canvas: Str, seen: Point) -> Text {
  (x, y) = @pixel(seen)
  colors.in_hex(@tab.color_at(css(canvas), x, y))
}

// Whether anything above the landscape has this color, on the way between two plots' centers.
pub fn Player.sees_between(self, from: Plot, to: Plot, wanted: Str) -> Bool {
  wait(200ms)
  for part in 0..=24 {
    seen = disk.between(@seen(from), @seen(to), F64(part) / 24.0)
    if @life_color(seen).starts_with(wanted) { return true }
  }

  false
}

pub fn Player.text(self, selector: Str) -> Text { @tab.texts(css(selector)).join(" | ") }

// The layout that the page has saved.
pub fn Player.layout(self) -> Layout { @saved().estate.layout }

pub fn Player.pieces(self, plots: [Plot]) -> List<Piece> {
  layout = @layout()
  plots.map(plot => layout.at(plot))
}

// Saves a game on this land, as another tab would.
pub fn Player.load(self, layout: Layout, is_heard: Bool = true) {
  @save(Reign { estate: Estate(layout) }, is_heard: is_heard)
}

// A tab that's frozen, or in the back/forward cache, doesn't hear of another's saves.
pub fn Player.save(self, reign: Reign, is_heard: Bool = true) {
  @save_text(json.encode(reign), is_heard: is_heard)
}

// For a save that today's game wouldn't write.
pub fn Player.save_text(self, text: Str, is_heard: Bool = true) {
  @tab.store(:local, "paddies", text, is_heard: is_heard)
}

pub fn Player.saved_text(self) -> Text? { @tab.stored(:local, "paddies") }

pub fn Player.saved(self) -> Reign { json.decode<Reign>(@saved_text() else return Reign()) }

pub fn Player.build_in_another_tab(self, plot: Plot, piece: Piece, is_heard: Bool = true) {
  var layout = @layout()
  layout.put(plot, piece)
  @load(layout, is_heard: is_heard)
}

pub fn Player.earn_in_another_tab(self, sacks: Size) {
  var reign = @saved()
  reign.estate.earn(sacks)
  @save(reign)
}

// This has to be the game's first charter.
pub fn Player.buy_in_another_tab(self, town: Town, is_heard: Bool = true) {
  var reign = @saved()
  expect reign.buy_charter(town, 50) is none
  @save(reign, is_heard: is_heard)
}

pub fn Player.sleep_through_start_over(self) { @save(Reign { ..Reign(), era: 1 }, is_heard: false) }

pub fn Player.sleep_through_losing_clock(self) {
  @tab.store(:local, "paddies-clock", `"another tab"`, is_heard: false)
}

pub fn Player.start_over(self) {
  for label in ["How to play", "Start over", "Erase and start over"] { @tab.click(label) }
}

// Every plot has something to lose, so any use of Clear shows.
pub fn all_hedges() -> Layout {
  var layout = Layout.empty()
  layout.put_all(:hedge, land.plots.filter(plot => not is_spring(plot)))
  layout
}

// The plots on which the saved land differs from this.
pub fn Player.changes(self, before: Layout) -> List<Plot> {
  layout = @layout()
  land.plots.filter(plot => layout.at(plot) != before.at(plot))
}

// The plots on which it differs from a new game's.
pub fn Player.changed_plots(self) -> List<Plot> { @changes(Layout.starter()) }

// The button that sells a town's charter.
pub fn offer(town: Town) -> Text { css("#town-{town.name} .offer") }
