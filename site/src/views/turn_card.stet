// One turn in full, with a row for each thing that it shows.
import icons { Icon }
import ../reading { row_verdict }
import ../row { Row }
import ../words { fact_in_full, move_in_full, stop_name }
import ./row_button { RowButton }
import ./session { session }
import ./steady { steadier }
import ./tick { LeadBadge, Tick }

// The buttons beside a card's title.
type Control = replay | previous | next

pub view TurnCard(play: session, anchor: steadier) {
  <section id="turn-card" class="turn-card" aria-label="This turn">
    <Face play={play} index={play.row.turn}>
      for control in Control.all {
        <ControlButton play={play} anchor={anchor} control={control}/>
      }
    </Face>
  </section>
}

view ControlButton(play: session, anchor: steadier, control: Control) {
  fn step(turns: Int) {
    anchor.hold_still("turn-card")
    play.show_turn(play.row.turn + turns)
  }

  fn press() {
    match control {
      :replay => play.toggle_replay()
      :previous => step(-1)
      :next => step(1)
    }
  }

  (label, icon, is_disabled) = match control {
    :replay if play.is_replaying => ("Stop watching", icons.circle_stop, false)
    :replay => ("Watch every turn", icons.play, false)
    :previous => ("Previous turn", icons.chevron_left, play.row.turn == 0)
    :next => ("Next turn", icons.chevron_right, play.row.turn == play.puzzle.log.size - 1)
  }

  <button
    class="icon"
    aria-label={label}
    data-tip={label}
    disabled={is_disabled}
    on.click={press()}
  >
    <Icon name={icon}/>
  </button>
}

// The cards of the other turns, which take up room and show nothing. Laid under the one on show,
// they make its place as tall as the tallest.
pub view UnseenCards(play: session) {
  for index in 0..play.puzzle.log.size {
    if index == play.row.turn { continue }
    <div class="unseen">
      <Face play={play} index={index}>
        for _ in Control.all { <span class="button icon"></span> }
      </Face>
    </div>
  }
}

// `index` is a turn's place in the log. The children are the buttons beside the title.
view Face(play: session, index: Int, children: view()) {
  turn = play.puzzle.log[index]

  <header>
    <hgroup>
      <h2>{move_in_full(turn)}</h2>
      <p>"Day {turn.day + 1}, with {turn.seller.other().title} at {stop_name(turn.rival)}"</p>
    </hgroup>
    children()
  </header>
  for row in play.puzzle.rows {
    if row.turn == index {
      <CardRow play={play} row={row}/>
    }
  }
}

view CardRow(play: session, row: Row) {
  <RowButton play={play} row={row} form={:card_row} on.click={play.show_row(row)}>
    {fact_in_full(play.puzzle.log[row.turn], row.fact)}
    <Tick verdict={row_verdict(play.puzzle, row, play.marks)}/>
    if play.badged.has(row) { <LeadBadge/> }
  </RowButton>
}
