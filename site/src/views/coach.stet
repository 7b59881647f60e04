// Says how the puzzle is going, gives hints, and has the buttons that take things back.
import icons { Icon }
import ../advice { explanation, mistake_advice, nudge }
import ../words { patch_name, status }
import ./session { session }
import ./steady { steadier }

pub view Coach(play: session, anchor: steadier) {
  fn help() {
    anchor.hold_still("coach")
    play.help()
  }

  (message, offer) = match play.hint {
    none => (status(play.puzzle, play.marks), "Hint")
    some(:mistake(mistake)) =>
      (mistake_advice(play.puzzle, mistake), "Clear {patch_name(mistake.patch)}")
    some(:step(step)) if play.is_hint_explained =>
      (explanation(play.puzzle, play.marks, step), "Mark it")
    some(:step(step)) => (nudge(step), "Explain")
  }

  <section id="coach" class="coach" class.hinting={play.hint is not none} aria-label="Help">
    <p class="message" role="status">{message}</p>
    <div class="tools">
      <button class="primary" on.click={help()}><Icon name={icons.lightbulb}/>{offer}</button>
      <button
        class="ghost icon"
        aria-label="Undo"
        data-tip="Undo"
        disabled={not play.can_undo}
        on.click={play.undo()}
      >
        <Icon name={icons.undo_2}/>
      </button>
      <button
        class="ghost icon"
        aria-label="Redo"
        data-tip="Redo"
        disabled={not play.can_redo}
        on.click={play.redo()}
      >
        <Icon name={icons.redo_2}/>
      </button>
      <button
        class="ghost icon"
        aria-label="Start over"
        data-tip="Start over"
        disabled={play.is_blank}
        on.click={play.start_over()}
      >
        <Icon name={icons.eraser}/>
      </button>
    </div>
  </section>
}
