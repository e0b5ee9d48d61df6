// The tools that the player chooses between.
import ./rules/layout { Piece }

pub table Tool | label: Str | shortcut: Str | piece: Piece? {
  look         | "Look"     | "1"           | none
  paddy        | "Paddy"    | "2"           | :paddy
  canal        | "Canal"    | "3"           | :canal
  lane         | "Lane"     | "4"           | :lane
  hamlet       | "Hamlet"   | "5"           | :hamlet
  granary      | "Granary"  | "6"           | :granary
  hedge        | "Hedge"    | "7"           | :hedge
  clear        | "Clear"    | "8"           | none
  measure      | "Measure"  | "9"           | none
}

pub fn Tool.lays(self) -> Bool { @piece is not none }

// Whether dragging uses the tool on each plot along the way. Otherwise it moves the view.
pub fn Tool.paints(self) -> Bool { self is :paddy | :canal | :lane | :hedge | :clear }

pub table Tool.hint(self) -> Str {
  :look    => "Drag the land to roam. Click any spot to glide there."
  :paddy   => "Lay it beside water, or one paddy farther, and within three steps of a hamlet."
  :canal   => "Carries water any distance from a spring. Over a lane, it makes a bridge."
  :lane    => "Leads carriers from a hamlet to a granary. Over a canal, it makes a bridge."
  :hamlet  => "Works the paddies within three steps. Its carrier takes up to six sacks a trip."
  :granary => "Each carrier walks to whichever granary is the fewest steps away."
  :hedge   => "Ring paddies with hedges or canals, and ducks move in to double their rice."
  :clear   => "Turns a plot back to meadow, and gives back all that it cost."
  :measure => "Click one plot and then another, to pull a cord tight between them."
}
