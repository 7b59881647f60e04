import router
import site
import worker
import ./level { Level, Number, PuzzleId }
import ./puzzle { Puzzle }
import ./setter { set_puzzle }
import ./views/board { Board }

const config = site.Config { base: "./" }

// The address names the puzzle, as in ?beach=dunes&number=12, so that it can be shared.
live id = PuzzleId {
  level: Level.from_name(router.query("beach") else "") else :cove,
  number: Number.of((router.query("number") else "").to_int() else 1) else 1,
}

view Page() {
  <div class="page">
    <header>
      <hgroup>
        <h1>"Why the Carts Moved"</h1>
        <p>
          "Two sellers always went where sales were best. How many sunbathers are in each patch?"
        </p>
      </hgroup>
    </header>
    <Loader id={@id} key={@id}/>
  </div>
}

// Setting a large puzzle takes a moment, so a worker does it.
view Loader(id: PuzzleId) {
  var puzzle: Puzzle? = none
  var has_failed = false

  task load {
    wanted = id
    @puzzle = await worker.run(() => set_puzzle(wanted)) else set_puzzle(wanted)
    @has_failed = @puzzle is none
  }

  if @puzzle is some(puzzle) {
    <Board puzzle={puzzle}/>
  } else if @has_failed {
    <main class="waiting" role="alert">"This puzzle couldn't be set. Please try another."</main>
  } else {
    <main class="waiting" role="status">"Raking the sand…"</main>
  }
}
