import router
import site
import worker
import widgets/tooltips { Tooltips }
import ./level { Level, PuzzleId }
import ./puzzle { Puzzle }
import ./setter { set_puzzle }
import ./views/board { Board }
import ./views/picker { Picker, address_of }
import ./views/saved

const config = site.Config { base: "./" }

// The address names the puzzle, as in ?beach=dunes&number=12, so that it can be shared.
live level = Level.from_name(router.query("beach") else "")
live named = @level?.puzzle_named(router.query("number"))

// The puzzle that was opened in place of a number that has none, until another is opened.
var stand_in: PuzzleId? = none

// Without a name, the player goes back to where they left off, on the address's beach if any.
task follow_address {
  restart on @level, @named

  if @named is some(id) {
    saved.note_opened(id)
    if @stand_in != id { @stand_in = none }
  } else if @level is some(level) {
    id = saved.progress.latest_on(level)
    @stand_in = id
    router.replace(address_of(id))
  } else {
    router.replace(address_of(saved.progress.latest()))
  }
}

view Page() {
  <header class="masthead">
    <hgroup>
      <h1>"Why the Carts Moved"</h1>
      <p>"Two sellers always went where sales were best. How many sunbathers are in each patch?"</p>
    </hgroup>
    if @named is some(id) { <Picker id={id}/> }
    if @stand_in is not none {
      <p class="alert warning" role="alert">"There's no puzzle with that number."</p>
    }
  </header>
  if @named is some(id) { <Loader id={id} key={id}/> }
  <Tooltips/>
}

// Setting a large puzzle takes a moment, so a worker does it.
view Loader(id: PuzzleId) {
  var puzzle: Puzzle? = none
  var has_failed = false

  task load {
    wanted = id
    @puzzle = await worker.run(() => set_puzzle(wanted)) else set_puzzle(wanted)
    @has_failed = @puzzle is none
  }

  if @puzzle is some(puzzle) {
    <Board id={id} puzzle={puzzle}/>
  } else if @has_failed {
    <main class="waiting" role="alert">"This puzzle couldn't be set. Please try another."</main>
  } else {
    <main class="waiting" role="status">"Raking the sand…"</main>
  }
}
