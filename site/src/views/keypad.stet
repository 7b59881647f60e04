// The buttons that write in the chosen patch.
import ../beach { Count, most_in_patch }
import ../marks { Note }
import ../scale { Range }
import ../words { mark_in_full, patch_name }
import ./session { session }

pub table Row | title: Str {
  exactly     | "Exactly"
  at_least    | "At least"
  at_most     | "At most"
}

pub fn Row.note(self, count: Count) -> Note {
  match self {
    :exactly => :exactly(count)
    :at_least => :at_least(count)
    :at_most => :at_most(count)
  }
}

// "At least 0" and "at most 4" say nothing, so they're never lit.
fn Row.is_lit(self, count: Count, mark: Range) -> Bool {
  match self {
    :exactly => mark == Range.exactly(count)
    :at_least => mark.doubt() > 0 and 0 < count == mark.low
    :at_most => mark.doubt() > 0 and mark.high == count < most_in_patch
  }
}

// `sign` is the row that's waiting for a number to be typed.
pub view Keypad(play: session, sign: Row?) {
  mark = play.marks[play.patch]

  <section id="keypad" class="keypad" aria-label="Keypad" tabindex="-1">
    <header>
      <h2>
        "Patch {patch_name(play.patch)} "
        if sign is none { <small>{mark_in_full(mark)}</small> }
        <small class="sign" role="status">
          if sign is some(row) { "{row.title}…" }
        </small>
      </h2>
      <button class="ghost small" disabled={mark == Range {}} on.click={play.write(:blank)}>
        "Clear"
      </button>
    </header>
    for row in Row.all {
      <div class="keys {row.name}" class.awaited={row == sign}>
        <span aria-hidden="true">{row.title}</span>
        for count in 0..=most_in_patch {
          <button
            aria-label="{row.title} {count}"
            aria-pressed={row.is_lit(count, mark)}
            on.click={play.write(row.note(count))}
          >
            "{count}"
          </button>
        }
      </div>
    }
  </section>
}
