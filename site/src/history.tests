import ../../src/requests { Quote }

// No scene can save a request as an earlier release did, without the note's words.
fn changed_note(quote: Quote) -> Text {
  sentences(HistoryLine { name: "Priya", at: Moment.epoch(), deed: :changed_note, quote }, "move")
}

expect changed_note(Quote {}) == "changed the note."

expect changed_note(Quote { note: "For good", replaced: "Until June" })
  == "changed the note to “For good” (Before that, it read “Until June”.)"

expect changed_note(Quote { note: "For good", replaced: "" })
  == "changed the note to “For good” (Before that, there was no note.)"
