// Playing from the keyboard.
import widgets/list_keys { Move }
import widgets/shortcuts { Command, KeyCaps, Listener }
import ../beach { Count, most_in_patch }
import ../words { patch_name }
import ./keypad { Line }
import ./patch_list
import ./session { session }
import ./steady { steadier }

type Action =
  | choose(patch: Int)
  | sign(Line)
  | number(Count)
  | clear
  | step(turns: Int)
  | entry(Move)
  | help
  | undo
  | redo

const modifiers: List<Text> = [
  "Shift", "Control", "Alt", "AltGraph", "Meta", "Super", "Hyper", "Fn", "FnLock", "CapsLock",
  "NumLock", "ScrollLock", "Symbol", "SymbolLock",
]

pub helper keyboard(play: session, anchor: steadier) {
  var listener = Listener()
  live keys = commands(play.marks.size, play.is_won)

  // The line of the keypad that + or - has chosen for the next number. It's kept here, because the
  // listener would only wait a moment for the second key of a shortcut.
  pub var sign: Line? = none

  // A disabled button gets no click, and a screen reader's click may come with no pointer. Escape
  // doesn't reach `press` while a tooltip is showing.
  task drop_sign {
    run while @sign is not none

    await race(
      () => await Window.wait_for(["pointerdown", "click"]),
      () => await Window.wait_for_key("Escape"),
    )
    @sign = none
  }

  pub fn press(key: KeyEvent) {
    if modifiers.has(key.key) { return }
    line = @sign.take() else :exactly
    command = @listener.press(key, @keys) else return
    match command {
      :choose(patch) => {
        play.choose_patch(patch)
        follow_cursor(play)
      }
      :sign(chosen) => @sign = chosen
      // A repeat would come without the sign, and turn a bound into an exact number.
      :number(count) => if not key.repeat { play.write(line.note(count)) }
      :clear => play.write(:blank)
      :step(turns) => play.show_turn(play.row.turn + turns)
      :entry(move) => if play.listed_row(move) is some(listed) {
        patch_list.pick_entry(play, anchor, listed, moves_focus: true)
      }
      // Repeats would play hint after hint, and give the puzzle away.
      :help => if not key.repeat {
        play.help()
        follow_cursor(play)
      }
      :undo => play.undo()
      :redo => play.redo()
    }
  }
}

// A solved beach can still be looked through, but a stray key can't spoil it.
fn commands(patch_count: Int, is_won: Bool) -> List<Command<Action>> {
  var all: List<Command<Action>> = [
    Command { id: :step(-1), label: "Previous turn", keys: "left" },
    Command { id: :step(1), label: "Next turn", keys: "right" },
    Command { id: :undo, label: "Undo", keys: "mod+z" },
    Command { id: :redo, label: "Redo", keys: "mod+shift+z" },
  ]
  if is_won { return all }

  all.push(Command { id: :entry(:previous), label: "Previous entry", keys: "shift+left" })
  all.push(Command { id: :entry(:next), label: "Next entry", keys: "shift+right" })
  all.push(Command { id: :help, label: "Hint", keys: "?" })
  all.push(Command { id: :clear, label: "Clear", keys: "backspace" })
  all.push(Command { id: :clear, label: "Clear", keys: "delete" })
  all.push(Command { id: :sign(:at_most), label: "At most", keys: "-" })

  // Many keyboards need Shift for a plus, and the listener counts that as another shortcut.
  for plus in ["plus", "shift+plus"] {
    all.push(Command { id: :sign(:at_least), label: "At least", keys: "{plus}" })
  }

  for count in 0..=most_in_patch {
    all.push(Command { id: :number(count), label: "Number", keys: "{count}" })
  }

  for patch in 0..patch_count {
    all.push(Command { id: :choose(patch), label: "Patch", keys: patch_name(patch).lower_ascii() })
  }

  all
}

// The cursor is all that shows which patch has the focus, so the two stay together.
fn follow_cursor(play: session) {
  if not play.is_won { Window.focus("patch-{play.patch}") }
}

// The full list has a command for each patch and number, so this gives one example of each kind.
pub view KeyGuide() {
  <dl class="shortcuts">
    <div><dt>"Pick a patch by its letter"</dt><dd><KeyCaps keys="a"/></dd></div>
    <div><dt>"Go from a patch to the keypad"</dt><dd><KeyCaps keys="enter"/></dd></div>
    <div><dt>"Exactly 2"</dt><dd><KeyCaps keys="2"/></dd></div>
    <div><dt>"At least 2"</dt><dd><KeyCaps keys="plus 2"/></dd></div>
    <div><dt>"At most 2"</dt><dd><KeyCaps keys="- 2"/></dd></div>
    <div><dt>"Drop a + or − that's waiting"</dt><dd><KeyCaps keys="escape"/></dd></div>
    <div><dt>"Clear the patch"</dt><dd><KeyCaps keys="backspace"/></dd></div>
    <div>
      <dt>"Previous or next turn"</dt><dd><KeyCaps keys="left"/>" "<KeyCaps keys="right"/></dd>
    </div>
    <div>
      <dt>"Previous or next entry in the list"</dt>
      <dd><KeyCaps keys="shift+left"/>" "<KeyCaps keys="shift+right"/></dd>
    </div>
    <div><dt>"Hint"</dt><dd><KeyCaps keys="?"/></dd></div>
    <div><dt>"Undo"</dt><dd><KeyCaps keys="mod+z"/></dd></div>
  </dl>
}
