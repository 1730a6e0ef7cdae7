import ../helpers/breaking { at, broken_rule, is_allowed, office_with, saving, starting_soon }
import ../helpers/samples { mill_lane, signed_move }
import ../move { Event, NoteChange }

test "a decision is final, and history isn't rewritten" {
  withdrawn = signed_move(0).withdrawn("priya", at)
  expect saving("priya", withdrawn, Move { ..withdrawn, status: :signing }).contains("is final")
  expect saving("sam", signed_move(1), Move { ..signed_move(1), history: [] }).contains("is final")
  expect not is_allowed(office_with(withdrawn), "admin", :admin, db => db.moves.remove("m"))
}

// A request before and after each thing that its history can say.
fn one_change_of_each_kind() -> List<(Move?, Move)> {
  returned = signed_move(1).sent_back("lena", at, "No")
  [
    (none, signed_move(0)),
    (some(signed_move(1)), signed_move(1).revised(at, mill_lane(day: 16))),
    (some(signed_move(1)), signed_move(1).revised(at, mill_lane(first: 2))),
    (some(signed_move(1)), signed_move(1).revised(at, mill_lane(note: "Dog at 4"))),
    (some(signed_move(1)), returned),
    (some(returned), returned.revised(at, mill_lane())),
    (some(signed_move(1)), signed_move(1).withdrawn("priya", at)),
    (some(signed_move(0)), signed_move(1)),
    (some(signed_move(1)), signed_move(2)),
    (some(signed_move(2)), signed_move(3)),
    (some(starting_soon(3)), starting_soon(3).with_labels_moved("lena", at)),
  ]
}

test "each change adds one line to the history, which says who did what, and when" {
  changes = one_change_of_each_kind()
  (was, now) = changes[each(0..changes.size)]
  (earlier, line) = (was?.history else [], now.history.last() else never)
  expect saving(line.user_id, was, now) == ""

  var wrong: List<List<Event>> = [
    [line, line],
    [Event { ..line, user_id: "uma" }],
    [Event { ..line, at: at - 1h }],
  ]
  if line.deed is not :moved_labels { wrong.push([]) }  // Without its line, that changes nothing.
  for (_, other) in changes {
    deed = other.history.last()?.deed else never
    if deed != line.deed { wrong.push([Event { ..line, deed }]) }
  }

  for lines in wrong {
    // An earlier rule already looks for the reason why a request was sent back.
    lacks_reason = now.status is :sent_back and lines.last()?.deed != line.deed
    expect saving(line.user_id, was, Move { ..now, history: earlier + lines })
      .contains(if lacks_reason { "sends back" } else { "adds one line" })
  }
}

test "a line that changes the note has its words, and no other line makes some up" {
  returned = signed_move(1).sent_back("lena", at, "No")
  (was, proposal) = each(
    (signed_move(1), mill_lane(note: "Dog at 4")),
    (signed_move(1), mill_lane(day: 16, note: "Dog at 4")),
    (signed_move(1), mill_lane(day: 16)),
    (returned, mill_lane(note: "Dog at 4")),
  )

  var now = was.revised(at, proposal)
  expect saving("priya", was, now) == ""

  for note_change in [
    none,
    some(NoteChange { was: "", now: "Dog at 4" }),
    some(NoteChange { was: "", now: "Cat at 4" }),
    some(NoteChange { was: "Cat at 4", now: "Dog at 4" }),
  ] {
    now.history[was.history.size].note_change = note_change
    is_true = (note_change else NoteChange { was: "", now: "" })
      == NoteChange { was: "", now: proposal.note }
    expect saving("priya", was, now).contains("has its words") != is_true
  }
}

// Priya had also changed its note this many times, at this moment.
fn padded(request: Move, count: Int, when: Moment) -> Move {
  line = Event { user_id: "priya", at: when, deed: :changed_note }
  Move { ..request, history: List.filled(count, line) + request.history }
}

test "a request with a full history can only be brought nearer to its end" {
  changes = one_change_of_each_kind()
  (was, now) = changes[each(1..changes.size)]
  (line, lines) = (now.history.last() else never, each(100, 101, 5000))
  (count, long_ago) = (lines - now.history.size, at - 24h)
  broken =
    saving(line.user_id, was.map(it => padded(it, count, long_ago)), padded(now, count, long_ago))
  is_restart = line.deed is :changed(_) | :changed_note | :sent_again
  expect if is_restart and lines > 100 { broken.contains("without limit") } else { broken == "" }
}

test "nobody makes a request after adding 300 lines in 24 hours" {
  (lines, age) = (each(299, 300), each(24h - 1s, 24h))
  before = office_with(padded(signed_move(0).withdrawn("priya", at), lines - 2, at - age))
  broken = broken_rule(before, "priya", :carrier, db => db.save_move("n", signed_move(0)))
  expect if lines == 300 and age < 24h { broken.contains("without limit") } else { broken == "" }
}
