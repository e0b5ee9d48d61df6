// The round buttons in the corners that the disk leaves free.
import icons { Icon }
import ../bustle
import ../commands { Action }
import ../history

pub view Corners() {
  <div class="corner top right">
    <Round label="How to play" does={:help}><Icon name={icons.circle_question_mark}/></Round>
  </div>
  <div class="corner bottom left">
    <Round label="Undo" does={:undo} disabled={not history.can_undo}>
      <Icon name={icons.undo_2}/>
    </Round>
    <Round label="Redo" does={:redo} disabled={not history.can_redo}>
      <Icon name={icons.redo_2}/>
    </Round>
  </div>
  <div class="corner bottom right">
    <Round
      label={if bustle.is_paused { "Resume" } else { "Pause" }}
      does={:pause}
      class.primary={bustle.is_paused}
    >
      if bustle.is_paused { <Icon name={icons.play}/> } else { <Icon name={icons.pause}/> }
    </Round>
    <Round label="Glide to the shrine" does={:go_home}><Icon name={icons.locate_fixed}/></Round>
  </div>
}

view Round(label: Str, does: Action, children: view(), ...button) {
  <button class="icon" aria-label={label} data-tip={label} on.click={commands.run(does)} ...>
    children()
  </button>
}
