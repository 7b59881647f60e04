// Says how the puzzle is going, and has the buttons that take things back.
import icons { Icon }
import ../words { status }
import ./session { session }

pub view Coach(play: session) {
  <section class="coach" aria-label="Help">
    <p class="message" role="status">{status(play.puzzle, play.marks)}</p>
    <div class="tools">
      <button
        class="ghost icon"
        aria-label="Undo"
        title="Undo"
        disabled={not play.can_undo}
        on.click={play.undo()}
      >
        <Icon name={icons.undo_2}/>
      </button>
      <button
        class="ghost icon"
        aria-label="Redo"
        title="Redo"
        disabled={not play.can_redo}
        on.click={play.redo()}
      >
        <Icon name={icons.redo_2}/>
      </button>
      <button class="ghost" disabled={play.is_blank} on.click={play.start_over()}>
        "Start over"
      </button>
    </div>
  </section>
}
