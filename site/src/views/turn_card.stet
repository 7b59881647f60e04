// One turn in full, with a row for each thing that it shows.
import icons { Icon }
import ../clue { Clue, row_of }
import ../reading { Side, area, row_verdict, span }
import ../words {
  amount, amounts, fact_in_full, ice_creams, move_in_full, relation_of, stop_name, sum_of,
}
import ./session { session }
import ./steady
import ./tick { LeadBadge, Tick }

pub view TurnCard(play: session) {
  live replay_label = if play.is_replaying { "Stop watching" } else { "Watch every turn" }

  fn step(turns: Int) {
    steady.hold_still("turn-card")
    play.show_turn(play.clue.turn + turns)
  }

  position = play.clue.turn

  <section id="turn-card" class="turn-card" aria-label="This turn">
    <Face play={play} position={position}>
      <button
        class="icon"
        aria-label={@replay_label}
        data-tip={@replay_label}
        on.click={play.toggle_replay()}
      >
        <Icon name={if play.is_replaying { icons.circle_stop } else { icons.play }}/>
      </button>
      <button
        class="icon"
        aria-label="Previous turn"
        data-tip="Previous turn"
        disabled={position == 0}
        on.click={step(-1)}
      >
        <Icon name={icons.chevron_left}/>
      </button>
      <button
        class="icon"
        aria-label="Next turn"
        data-tip="Next turn"
        disabled={position == play.puzzle.log.size - 1}
        on.click={step(1)}
      >
        <Icon name={icons.chevron_right}/>
      </button>
    </Face>
  </section>
}

// The cards of the other turns, which take up room and show nothing. Laid under the one on show,
// they make its place as tall as the tallest.
pub view UnseenCards(play: session) {
  for position in 0..play.puzzle.log.size {
    if position == play.clue.turn { continue }
    <div class="unseen">
      <Face play={play} position={position}>
        for _ in 0..3 { <span class="button icon"></span> }
      </Face>
    </div>
  }
}

// The children are the buttons beside the title.
view Face(play: session, position: Int, children: view()) {
  turn = play.puzzle.log[position]

  <header>
    <hgroup>
      <h2>{move_in_full(turn)}</h2>
      <p>"Day {turn.day + 1}, with {turn.seller.other().title} at {stop_name(turn.rival)}"</p>
    </hgroup>
    children()
  </header>
  for index, clue in play.puzzle.clues key index {
    if clue.turn == position and row_of(play.puzzle.clues, index) == index {
      <ClueRow play={play} index={index} clue={clue}/>
    }
  }
}

view ClueRow(play: session, index: Int, clue: Clue) {
  turn = play.puzzle.log[clue.turn]

  <button class="plain clue" aria-pressed={play.outlined == clue} on.click={play.show_clue(index)}>
    <span class="fact">
      {fact_in_full(turn, clue.fact)} <Tick verdict={row_verdict(play.puzzle, clue, play.marks)}/>
      if play.badged.has(clue) { <LeadBadge/> }
    </span>
    <Pan play={play} clue={clue} side={:orange}/>
    <span class="relation">" {relation_of(clue)} "</span>
    if clue.fact == :takings {
      <span class="pan sold">
        <b>{amount(clue.scale.least)}</b><small>" {ice_creams(clue.scale.least)}"</small>
      </span>
    } else {
      <Pan play={play} clue={clue} side={:blue}/>
    }
  </button>
}

// An area, with what it comes to by the player's marks.
view Pan(play: session, clue: Clue, side: Side) {
  <span class="pan {side.name}">
    <b>{sum_of(area(clue.scale, side))}</b>
    <small>" {amounts(span(clue.scale, side, play.marks))}"</small>
  </span>
}
