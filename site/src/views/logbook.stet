// Every turn of every day, at a glance.
import ../reading { Verdict, turn_verdicts }
import ../turn { Turn }
import ../words { amount, move_in_brief, move_in_full }
import ./session { session }
import ./tick { LeadBadge, Tick }

pub view Logbook(play: session) {
  live verdicts = turn_verdicts(play.puzzle, play.marks)

  log = play.puzzle.log

  <section class="logbook" aria-label="The sellers' log">
    for day in 0..=log[log.size - 1].day {
      <div class="day">
        <h2>"Day {day + 1}"</h2>
        for index, turn in log key index {
          if turn.day == day {
            <TurnButton play={play} index={index} turn={turn} verdict={@verdicts[index]}/>
          }
        }
      </div>
    }
  </section>
}

view TurnButton(play: session, index: Int, turn: Turn, verdict: Verdict) {
  <button
    class="plain turn {turn.seller.name} {verdict.name}"
    title={move_in_full(turn)}
    aria-pressed={play.row.turn == index}
    on.click={play.show_turn(index)}
  >
    <small>"{turn.seller.title} "</small>
    <b>{move_in_brief(turn)}</b>
    if turn.takings is some(takings) { <span class="takings">" sold {amount(takings)}"</span> }
    if play.badged.any(row => row.turn == index) { <span class="edge"><LeadBadge/></span> }
    <span class="corner"><Tick verdict={verdict}/></span>
  </button>
}
