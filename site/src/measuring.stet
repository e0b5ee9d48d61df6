// The pegs that the player has put in with the measuring tool.
import ./outline
import ./rules/cord { Cord }
import ./rules/land { Plot }

type Pegs = no_pegs | one(Plot) | both(Plot, Plot)

var pegs = Pegs.no_pegs

// Until the second peg is in, the cord follows the outlined plot.
pub live stretched: Cord? = match @pegs {
  :no_pegs => none
  :one(from) => Cord(from, outline.plot else from)
  :both(from, to) => Cord(from, to)
}

pub live pegged: Cord? = if @pegs is :both(_, _) { @stretched } else { none }

pub fn peg(plot: Plot) {
  @pegs = if @pegs is :one(from) { :both(from, plot) } else { :one(plot) }
}

pub fn pull_up() { @pegs = :no_pegs }
