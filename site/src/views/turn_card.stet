// One turn in full, with a row for each thing that it shows.
import icons { Icon }
import ../reading { row_verdict }
import ../row { Row }
import ../words { fact_in_full, move_in_full, stop_name }
import ./row_button { RowButton }
import ./session { session }
import ./steady { steadier }
import ./tick { LeadBadge, Tick }

pub view TurnCard(play: session, anchor: steadier) {
  live replay_label = if play.is_replaying { "Stop watching" } else { "Watch every turn" }

  fn step(turns: Int) {
    anchor.hold_still("turn-card")
    play.show_turn(play.row.turn + turns)
  }

  position = play.row.turn

  <section id="turn-card" class="turn-card" aria-label="This turn">
    <Face play={play} position={position}>
      <button
        class="icon"
        aria-label={@replay_label}
        data-tip={@replay_label}
        on.click={play.toggle_replay()}
      >
        <Icon name={if play.is_replaying { icons.circle_stop } else { icons.play }}/>
      </button>
      <button
        class="icon"
        aria-label="Previous turn"
        data-tip="Previous turn"
        disabled={position == 0}
        on.click={step(-1)}
      >
        <Icon name={icons.chevron_left}/>
      </button>
      <button
        class="icon"
        aria-label="Next turn"
        data-tip="Next turn"
        disabled={position == play.puzzle.log.size - 1}
        on.click={step(1)}
      >
        <Icon name={icons.chevron_right}/>
      </button>
    </Face>
  </section>
}

// The cards of the other turns, which take up room and show nothing. Laid under the one on show,
// they make its place as tall as the tallest.
pub view UnseenCards(play: session) {
  for position in 0..play.puzzle.log.size {
    if position == play.row.turn { continue }
    <div class="unseen">
      <Face play={play} position={position}>
        for _ in 0..3 { <span class="button icon"></span> }
      </Face>
    </div>
  }
}

// The children are the buttons beside the title.
view Face(play: session, position: Int, children: view()) {
  turn = play.puzzle.log[position]

  <header>
    <hgroup>
      <h2>{move_in_full(turn)}</h2>
      <p>"Day {turn.day + 1}, with {turn.seller.other().title} at {stop_name(turn.rival)}"</p>
    </hgroup>
    children()
  </header>
  for row in play.puzzle.rows {
    if row.turn == position {
      <CardRow play={play} row={row}/>
    }
  }
}

view CardRow(play: session, row: Row) {
  <RowButton play={play} row={row} form={:card_row} on.click={play.show_row(row)}>
    {fact_in_full(play.puzzle.log[row.turn], row.fact)}
    <Tick verdict={row_verdict(play.puzzle, row, play.marks)}/>
    if play.badged.has(row) { <LeadBadge/> }
  </RowButton>
}
