// The things that can end a press while its button is still down.
import test_tabs { css }
import ./player { Player }

pub type Interruption = wheel | arrow | glide | page_down | resize | guide | other_tool

// The same tool is in hand afterward. A scrolled page or a resized window is left for the test to
// put back.
pub fn interrupt(player: Player, interruption: Interruption) {
  match interruption {
    :wheel => player.tab.scroll_by(css("#land"), 0.0, 50.0)
    :arrow => player.tab.press("up")
    :glide => player.tab.press("h")
    :page_down => player.tab.press("pagedown")
    :resize => player.tab.resize(600, 900)
    :guide => for key in ["?", "escape"] { player.tab.press(key) }
    :other_tool => {
      shortcut = player.tab.attribute(css(".tool[aria-pressed=true]"), "aria-keyshortcuts")
      for key in ["7", shortcut else panic("each tool has a key")] { player.tab.press(key) }
    }
  }
}
