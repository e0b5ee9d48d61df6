// Which of a pointer's buttons are down. A finger or a pen on the screen counts as the left.
import browser

pub type Buttons = all_up | left_down | only_others

pub fn during(event: EventHandle) -> Buttons {
  mouse = browser.event_of(event)?.as<MouseEvent>() else panic("a pointer's handler is running")
  if mouse.buttons == 0 { return :all_up }
  if (mouse.buttons & 1) == 1 { :left_down } else { :only_others }
}
