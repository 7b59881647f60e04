// The buttons that write in the chosen patch.
import ../beach { Count, most_in_patch }
import ../marks { Note }
import ../scale { Range }
import ../words { mark_in_full, patch_name }
import ./session { session }

// The keypad has a line of buttons for each kind of mark.
pub table Line | title: Str {
  exactly      | "Exactly"
  at_least     | "At least"
  at_most      | "At most"
}

pub fn Line.note(self, count: Count) -> Note {
  match self {
    :exactly => :exactly(count)
    :at_least => :at_least(count)
    :at_most => :at_most(count)
  }
}

// "At least 0" and "at most 4" say nothing, so they're never lit.
fn Line.is_lit(self, count: Count, mark: Range) -> Bool {
  match self {
    :exactly => mark == Range.exactly(count)
    :at_least => mark.doubt() > 0 and 0 < count == mark.low
    :at_most => mark.doubt() > 0 and mark.high == count < most_in_patch
  }
}

// `sign` is the line that's waiting for a number to be typed.
pub view Keypad(play: session, sign: Line?) {
  mark = play.marks[play.patch]

  <section id="keypad" class="keypad" aria-label="Keypad" tabindex="-1">
    <header>
      <h2>
        "Patch {patch_name(play.patch)} "
        if sign is none { <small>{mark_in_full(mark)}</small> }
        <small class="sign" role="status">
          if sign is some(line) { "{line.title}…" }
        </small>
      </h2>
      <button class="ghost small" disabled={mark == Range {}} on.click={play.write(:blank)}>
        "Clear"
      </button>
    </header>
    for line in Line.all {
      <div class="keys {line.name}" class.awaited={line == sign}>
        <span aria-hidden="true">{line.title}</span>
        for count in 0..=most_in_patch {
          <button
            aria-label="{line.title} {count}"
            aria-pressed={line.is_lit(count, mark)}
            on.click={play.write(line.note(count))}
          >
            "{count}"
          </button>
        }
      </div>
    }
  </section>
}
