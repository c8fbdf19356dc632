// What a save does if the file changes in the moment between its first read and its turn to write.
import ./helpers { library_of, strokes }
import ./replay { Replay }
import ./trial { Proposal }

fn edit_with_log(contents: [u8]?) -> Text {
  known = library_of([`"KAT": "cat"`])
  trial = Trial.run(Proposal.parse(0, "HROG", "log"), known, Replay.new(known, strokes("KAT")))
  edited("user.json", contents, known, trial).utf8_lossy()
}

expect edit_with_log(`{"KAT": "cat"}`.bytes) == `{"KAT": "cat","HROG": "log"}`

test "a dictionary that was just changed or removed isn't written over" {
  changed = each(`{}`, `{"KAT": "kitten"}`, `{"KAT": "cat", "A": "a"}`)
  expect edit_with_log(changed.bytes) fails FileProblem {
    message: "user.json: it was just changed",
  }

  expect edit_with_log(none) fails FileProblem { message: "user.json: it was just removed" }
}
