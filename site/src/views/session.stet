// The state of one puzzle while it's being played.
import ../puzzle { Puzzle }
import ../reading { clearest }
import ../scale { nothing_known }

pub helper session(given: Puzzle) {
  var clue_index = clearest(given.clues)

  pub live puzzle = given
  pub live marks = nothing_known(given.answer.size)

  // The clue that's outlined on the beach, and its turn.
  pub live clue = given.clues[@clue_index]
  pub live turn = given.log[@clue.turn]

  pub fn show_clue(index: Int) { @clue_index = index }

  // Does nothing past either end of the log.
  pub fn show_turn(turn: Int) {
    if given.clues.find_where(clue => clue.turn == turn) is some(index) { show_clue(index) }
  }
}
