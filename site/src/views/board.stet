// One puzzle, with all that's needed to play it.
import ../level { PuzzleId }
import ../puzzle { Puzzle }
import ./coach { Coach }
import ./finish { Finish }
import ./keypad { Keypad }
import ./logbook { Logbook }
import ./scene { Scene }
import ./session { session }
import ./turn_card { TurnCard }

pub view Board(id: PuzzleId, puzzle: Puzzle) {
  live play = session(id, puzzle)

  <main class="board">
    <div class="on-the-sand">
      <Scene play={@play}/>
      if @play.is_won {
        <div class="controls won"><Finish id={id} play={@play}/></div>
      } else {
        <div class="controls">
          <Keypad play={@play}/>
          <Coach play={@play}/>
        </div>
      }
    </div>
    <div class="on-paper">
      <Logbook play={@play}/>
      <TurnCard play={@play}/>
    </div>
  </main>
}
