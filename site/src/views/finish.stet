// Takes the place of the keypad once the puzzle is solved.
import icons { Icon }
import ../level { PuzzleId }
import ./picker { address_of }
import ./session { session }

pub view Finish(id: PuzzleId, play: session) {
  <section class="finish" aria-label="Solved" tabindex="-1" autofocus>
    <hgroup>
      <h2>"That's why the carts moved."</h2>
      <p>
        "These {play.puzzle.answer.sum(count => Int(count))} sunbathers explain all "
        "{play.puzzle.log.size} turns, and no other crowd does."
      </p>
    </hgroup>
    <div class="row">
      <button class="ghost" on.click={play.start_over()}>"Start over"</button>
      <a class="button primary" href={address_of(id.step(1))}>
        "Another beach day"<Icon name={icons.arrow_right}/>
      </a>
    </div>
  </section>
}
