// Playing from the keyboard.
import widgets/shortcuts { Command, KeyCaps }
import ../beach { most_in_patch }
import ../marks { Note }
import ../words { patch_name }
import ./session { session }

pub type Action = choose(patch: Int) | write(Note) | step(turns: Int) | help | undo | redo

// A solved beach can still be looked through, but a stray key can't spoil it.
pub fn commands(patch_count: Int, is_won: Bool) -> List<Command<Action>> {
  var all: List<Command<Action>> = [
    Command { id: :step(-1), label: "Previous turn", keys: "left" },
    Command { id: :step(1), label: "Next turn", keys: "right" },
    Command { id: :undo, label: "Undo", keys: "mod+z" },
    Command { id: :redo, label: "Redo", keys: "mod+shift+z" },
  ]
  if is_won { return all }

  all.push(Command { id: :help, label: "Hint", keys: "?" })
  all.push(Command { id: :write(:blank), label: "Clear", keys: "backspace" })
  all.push(Command { id: :write(:blank), label: "Clear", keys: "delete" })
  for count in 0..=most_in_patch {
    all.push(Command { id: :write(:exactly(count)), label: "Exactly", keys: "{count}" })
    all.push(Command { id: :write(:at_most(count)), label: "At most", keys: "- {count}" })

    // Many keyboards need Shift for a plus, and the listener counts that as another shortcut.
    for plus in ["plus", "shift+plus"] {
      all.push(Command { id: :write(:at_least(count)), label: "At least", keys: "{plus} {count}" })
    }
  }

  for patch in 0..patch_count {
    all.push(Command { id: :choose(patch), label: "Patch", keys: patch_name(patch).lower_ascii() })
  }

  all
}

pub fn obey(play: session, command: Action) {
  match command {
    :choose(patch) => {
      play.choose_patch(patch)
      follow_cursor(play)
    }
    :write(note) => play.write(note)
    :step(turns) => play.show_turn(play.clue.turn + turns)
    :help => {
      play.help()
      follow_cursor(play)
    }
    :undo => play.undo()
    :redo => play.redo()
  }
}

// The cursor is all that shows which patch has the focus, so the two stay together.
fn follow_cursor(play: session) {
  if not play.is_won { Window.focus("patch-{play.patch}") }
}

// The full list has a command for each patch and number, so this gives one example of each kind.
pub view KeyGuide() {
  <dl class="shortcuts">
    <div><dt>"Pick a patch by its letter"</dt><dd><KeyCaps keys="a"/></dd></div>
    <div><dt>"Go from a patch to the keypad"</dt><dd><KeyCaps keys="enter"/></dd></div>
    <div><dt>"Exactly 2"</dt><dd><KeyCaps keys="2"/></dd></div>
    <div><dt>"At least 2"</dt><dd><KeyCaps keys="plus 2"/></dd></div>
    <div><dt>"At most 2"</dt><dd><KeyCaps keys="- 2"/></dd></div>
    <div><dt>"Clear the patch"</dt><dd><KeyCaps keys="backspace"/></dd></div>
    <div>
      <dt>"Previous or next turn"</dt><dd><KeyCaps keys="left"/>" "<KeyCaps keys="right"/></dd>
    </div>
    <div><dt>"Hint"</dt><dd><KeyCaps keys="?"/></dd></div>
    <div><dt>"Undo"</dt><dd><KeyCaps keys="mod+z"/></dd></div>
  </dl>
}
