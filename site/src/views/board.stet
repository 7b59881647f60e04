// One puzzle, with all that's needed to play it.
import browser
import ../level { PuzzleId }
import ../puzzle { Puzzle }
import ./coach { Coach }
import ./finish { Finish }
import ./keypad { Keypad }
import ./keys { keyboard }
import ./logbook { Logbook }
import ./patch_list { PatchList }
import ./rules { Rules }
import ./scene { Scene }
import ./session { session }
import ./shield { Shield, shield }
import ./slack { slack }
import ./steady
import ./turn_card { TurnCard, UnseenCards }

pub view Board(id: PuzzleId, puzzle: Puzzle) {
  live play = session(id, puzzle)

  // The anchor keeps a pressed button still. For that, it restyles three elements, attached below.
  live spare = slack()
  live anchor = steady.steadier(@spare)
  live keys = keyboard(@play, @anchor)
  live guard = shield()

  // A click reaches this after its button has acted, and only from a beach that wasn't solved.
  fn guard_win(click: PointerEvent) {
    if @play.is_won { @guard.cover(click.client_x, click.client_y) }
  }

  // A new puzzle takes the focus from the link that led to it, so that the keys work at once.
  <main
    id="board"
    class="board"
    tabindex="-1"
    autofocus
    on.mount={@spare.attach(:board, element)}
    on.keydown={@keys.press(event)}
  >
    <div class="on-the-sand" on.mount={@spare.attach(:on_the_sand, element)}>
      <Scene play={@play}/>
      if @play.is_won {
        <div class="controls won"><Finish id={id} play={@play}/></div>
      } else {
        <div class="controls" role="presentation" on.click={guard_win(event)}>
          <Keypad play={@play} sign={@keys.sign}/>
          <Coach play={@play} anchor={@anchor}/>
        </div>
      }
    </div>
    <div class="on-paper">
      if not @play.is_won { <PatchList play={@play} anchor={@anchor}/> }
      <Logbook play={@play}/>
      // A win replays the turns unasked, so from then on the card's place has to keep its height.
      <div class="card-place" on.mount={@spare.attach(:card_place, element)}>
        <TurnCard play={@play} anchor={@anchor}/>
        if @play.is_won { <UnseenCards play={@play}/> }
      </div>
      <Rules/>
    </div>
    <Shield guard={@guard}/>
  </main>
}
