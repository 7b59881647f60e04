type Visit { id: PuzzleId, marks: [Range; 3] }

// Every puzzle that's visited is marked and solved, so that each list has something to lose.
fn progress_after(visits: [Visit]) -> Progress {
  var progress = Progress {}
  for visit in visits {
    progress.open(visit.id)
    progress.marks[key_of(visit.id)] = visit.marks
    progress.solved.push(visit.id)
  }

  progress
}

test "what's saved reads back" (visits: List<Visit>) {
  progress = progress_after(visits)
  expect read_progress(json.encode(progress)) == progress
}

test "an item that can't be read costs nothing but itself" (first: Visit, later: List<Visit>) {
  progress = progress_after([first] + later)
  (start, name) = each((`"marks":{`, `"reef 1":`), (`"solved":[`, ""), (`"opened":[`, ""))
  junk = each("null", "7", `[{"low":3,"high":1}]`, `{"level":"reef","number":1}`, `{"level":"bay"}`)
  text = json.encode(progress)
  expect text.contains(start)
  expect read_progress(text.replace(start, "{start}{name}{junk},")) == progress
}

// The slot then keeps a copy of the text, where it would otherwise take it for a fresh start.
test "text that isn't a record at all can't be read" {
  expect read_progress(each("", "oops", "[]", `{"marks":{`)) is none
}
