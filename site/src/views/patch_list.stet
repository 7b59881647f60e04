// Every row that weighs the picked patch, from whichever turn.
import ../entry { Entry }
import ../row { Row }
import ../words { patch_name, place_in_log }
import ./row_button { RowButton }
import ./saved
import ./session { session }
import ./steady { steadier }
import ./tick { LeadBadge, Tick }

// In one column, the card and the hint are above the list, and picking a row changes their heights.
// A key may pick one that's out of sight, which the focus then brings into view.
pub action pick_entry(play: session, anchor: steadier, row: Row, moves_focus: Bool = false) {
  overlap if running

  anchor.hold_still("entry-{row.position}")
  play.show_row(row)
  await next_draw()
  if moves_focus { Window.focus("entry-{row.position}") }
}

pub view PatchList(play: session, anchor: steadier) {
  ticked = play.entries.filter(entry => entry.verdict == :fits)

  // This takes the focus when the entry that has it leaves.
  <section class="patch-list" aria-labelledby="patch-list-title" tabindex="-1">
    <header>
      <h2 id="patch-list-title">"What weighs {patch_name(play.patch)}"</h2>
      <label>
        <input
          type="checkbox"
          role="switch"
          checked={saved.shows_leads}
          on.change={saved.set_shows_leads(checked)}
        />
        "Show leads"
      </label>
    </header>
    // The key starts each patch's list from the top.
    <div class="entries" key={play.patch}>
      for entry in play.entries key entry.row.position {
        if entry.verdict != :fits {
          <EntryButton play={play} anchor={anchor} entry={entry}/>
        }
      }
      if not ticked.is_empty() {
        <button
          class="ghost small fold"
          aria-expanded={play.is_unfolded}
          on.click={play.toggle_fold()}
        >
          "{if play.is_unfolded { "Hide" } else { "Show" }} {ticked.size} with a ✓"
        </button>
      }
      if play.is_unfolded {
        for entry in ticked key entry.row.position {
          <EntryButton play={play} anchor={anchor} entry={entry}/>
        }
      }
    </div>
  </section>
}

view EntryButton(play: session, anchor: steadier, entry: Entry) {
  row = entry.row

  <RowButton
    play={play}
    row={row}
    form={:entry}
    id="entry-{row.position}"
    on.click={pick_entry(play, anchor, row)}
  >
    "{place_in_log(play.puzzle.log, row.turn)} " <Tick verdict={entry.verdict}/>
    if play.badged.has(row) { <LeadBadge/> }
  </RowButton>
}
