// Links to the other beaches, and to the puzzles before and after this one.
import icons { Icon }
import ../level { Level, PuzzleId }
import ./saved

pub fn address_of(id: PuzzleId) -> Href { "?beach={id.level.name}&number={id.number}" }

// A new board takes the focus by itself. The open beach's link has to give it back, for the keys.
pub view Picker(id: PuzzleId) {
  <nav class="picker" aria-label="Puzzles">
    <div class="levels">
      for level in Level.all {
        solved = saved.progress.solved_on(level)
        <a
          href={address_of(if level == id.level { id } else { saved.progress.latest_on(level) })}
          aria-label={level.title}
          aria-current={if level == id.level { "page" }}
          on.click={if level == id.level { Window.focus("board") }}
        >
          <b>{level.title}</b>
          <small>
            if solved == 0 { {level.difficulty} } else { "{solved} solved" }
          </small>
        </a>
      }
    </div>
    <div class="numbers">
      <a href={address_of(id.step(-1))} aria-label="Previous puzzle" data-tip="Previous puzzle">
        <Icon name={icons.chevron_left}/>
      </a>
      <span class="puzzle-number">
        "No. {id.number}" if saved.progress.solved.has(id) { " ✓" }
      </span>
      <a href={address_of(id.step(1))} aria-label="Next puzzle" data-tip="Next puzzle">
        <Icon name={icons.chevron_right}/>
      </a>
    </div>
  </nav>
}
