// What a tool does to a plot, and what's said when it can't.
import widgets/toasts
import ./game
import ./history
import ./measuring
import ./rules/estate { Refusal }
import ./rules/land { Plot }
import ./tools { Tool }

pub fn use_on(tool: Tool, target: Plot) -> Refusal? {
  if tool.piece is some(piece) { return history.lay(target, piece) }
  if tool == :clear { history.clear(target) }
  if tool == :measure { measuring.peg(target) }
  none
}

pub fn complain(tool: Tool, refusal: Refusal) {
  message = match refusal {
    :spring => "Nothing can be built on a spring."
    :occupied(piece) if piece == tool.piece => return
    :occupied(piece) => "There's a {piece.name} there. Clear it first."
    :too_poor(cost) =>
      "That takes {cost.with_noun("sack", "sacks")} of rice, and you have {game.rice}."
  }

  toasts.show(message, kind: :warning, duration: 3s)
}

pub fn complain_of_wilds() {
  toasts.show("Your land ends six steps from the shrine.", kind: :warning)
}
