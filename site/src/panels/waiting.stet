// Says that another tab has the clock. It takes the title's place, so that nothing moves when it
// goes, and the press that takes the clock still lands where it was aimed.
import ../clock

pub view Waiting() {
  if not clock.is_ours {
    <div class="waiting">
      <p role="status">"Waiting, as the game was last used in another tab."</p>
      <button class="primary small" on.click={clock.take_over()}>"Play here"</button>
    </div>
  }
}
