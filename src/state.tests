// These tests break each rule in `State.rules` on purpose. The mutations never do, so nothing else
// would notice if a rule were weakened or removed.
import ../share/helpers { doors }
import ../share/proposal { Proposal }
import ../share/walk { opening_walk }
import ./helpers/samples {
  after_bridge_street, march, mill_lane, proposal_for, signed_move, water_lane,
}
import ./move { Event, NoteChange }

table role_of(name: Str) -> Role {
  "lena"  => :sorting_lead
  "sam"   => :supervisor
  "admin" => :admin
  else    => :carrier
}

// Returns the name of the first rule that the edit breaks, or "" if it breaks none.
fn broken_rule(
  before: State,
  user_id: Str,
  role: Role,
  day: Int = 1,
  make_edit: fn(edit State),
) -> Text {
  var after = copy before, tx = saved_state.fake_tx(user_id, march(day).start_of_day(), role.rank())
  make_edit(edit after)
  saved_state.run_rules(before, after, edit tx)
  if tx.broken_rule is some(rule) { "{rule.text()}" } else { "" }
}

fn is_allowed(before: State, user_id: Str, role: Role, make_edit: fn(edit State)) -> Bool {
  broken_rule(before, user_id, role, make_edit).is_empty()
}

// Priya walks Orchards and Tom walks Riverside.
fn office_with(saved: Move?) -> State {
  var db = State {}
  db.carriers.put(2, "priya")
  db.carriers.put(3, "tom")
  if saved is some(existing) { db.save_move("m", existing) }
  db
}

// The rule that someone breaks by saving `now` in place of `was`.
fn saving(user_id: Str, was: Move?, now: Move, role: Role? = none) -> Text {
  broken_rule(office_with(was), user_id, role else role_of(user_id), db => {
    db.save_move("m", now)
    if now.status is :approved and was?.status != :approved { db.carry_out("m", now) }
  })
}

const everyone: List<Text> = ["priya", "tom", "uma", "lena", "sam", "admin"]
const at = march(1).start_of_day()

test "only staff can set someone else's name" {
  expect is_allowed(State {}, "ann", :carrier, db => db.names.put("ann", "Ann"))
  expect not is_allowed(State {}, "bo", :sorting_lead, db => db.names.put("ann", "Ann"))
  expect is_allowed(State {}, "bo", :supervisor, db => db.names.put("ann", "Ann"))
}

test "a new name has something to read" {
  expect not is_allowed(State {}, "bo", :supervisor, db => db.names.put("ann", "\u{ad}"))
}

test "only staff say who walks a round" {
  role = each(Role.all)
  expect is_allowed(State {}, "ann", role, db => db.carriers.put(1, "ann"))
    == (role is :supervisor | :admin)
}

// Takes the end of Orchards' walk away from `lost_on`, and adds it to Riverside's from `gained_on`.
fn shift_doors(edit db: State, lost: Int, gained: Int, lost_on: Int = 15, gained_on: Int = 15) {
  (giver, receiver) = (opening_walk(:orchards), opening_walk(:riverside))
  shorter = Edition { move_id: "m", starts_on: march(lost_on), walk: giver[..giver.size - lost] }
  longer = Edition {
    move_id: "m",
    starts_on: march(gained_on),
    walk: receiver + giver[giver.size - gained..],
  }

  db.editions.put(2, [shorter])
  db.editions.put(3, [longer])
}

test "an address on two rounds or on none is noticed, even for one day" {
  var db = State {}
  (gained, gained_on) = (each(1, 2, 3), each(14, 15, 16))
  shift_doors(edit db, 2, gained, gained_on: gained_on)
  expect db.do_editions_cover_town() == (gained == 2 and gained_on == 15)
}

test "a new house is on a round from its start date, and on no other round or day" {
  (houses, riverside) = (doors(:water, 1, 2), opening_walk(:riverside))
  (count, is_added, twice_on) = (each(1, 2, 3), each(true, false), each(none, some(14), some(16)))
  var db = State {}
  db.add_edition(:riverside, Edition {
    move_id: "m",
    starts_on: march(15),
    walk: riverside + doors(:water, 1, count).addresses(),
    new_houses: if is_added { houses } else { none },
  })

  if twice_on is some(day) {
    walk = opening_walk(:minster) + houses.addresses()
    db.add_edition(:minster, Edition {
      move_id: "n",
      starts_on: march(day),
      walk,
      new_houses: houses,
    })
  }

  expect db.do_editions_cover_town() == (count == 2 and is_added and twice_on is none)
}

test "a frame may be full, but no fuller" {
  var db = State {}
  count = each(14, 15)
  shift_doors(edit db, count, count)
  expect db.do_editions_fit() == (count == 14)
}

test "a walk only counts on shelves that it was approved with, and that have been fitted" {
  var db = State {}
  (fitted, shelf_record_count) = (each(0, 1), each(0, 1))
  walk = opening_walk(:riverside) + opening_walk(:orchards)[..15]
  db.editions.put(3, [Edition { move_id: "m", starts_on: march(15), walk, shelf_record_count }])
  db.shelf_records.put(3, List.filled(fitted, ShelfRecord { user_id: "lena", at }))
  expect db.do_editions_fit() == (fitted == 1 and shelf_record_count == 1)
}

// The rule that someone breaks by saving these for Riverside, which has six shelves and `had` more.
fn fitting(name: Str, had: Int, now: [ShelfRecord]) -> Text {
  var before = State {}
  before.shelf_records.put(3, List.filled(had, ShelfRecord { user_id: "lena", at }))
  broken_rule(before, name, role_of(name), db => db.shelf_records.put(3, now))
}

test "only a sorting lead adds a shelf, in their own name, up to ten, and no record is changed" {
  (name, lenas) = (each(everyone), ShelfRecord { user_id: "lena", at })
  expect (fitting(name, 0, [ShelfRecord { user_id: name, at }]) == "") == (name == "lena")
  expect fitting("lena", 3, List.filled(4, lenas)) == ""
  for broken in [
    fitting("lena", 4, List.filled(5, lenas)),
    fitting("lena", 0, [lenas, lenas]),
    fitting("lena", 0, [ShelfRecord { ..lenas, user_id: "uma" }]),
    fitting("lena", 1, [ShelfRecord { ..lenas, at: at - 24h }, lenas]),
    fitting("lena", 2, [lenas]),
  ] {
    expect broken.contains("records a shelf")
  }
}

const lenas_fitting = ShelfRecord { user_id: "lena", at, change: :fitted }
const lenas_removal = ShelfRecord { user_id: "lena", at, change: :taken_off(march(1)) }

fn removal_on(day: Date) -> ShelfRecord {
  ShelfRecord { user_id: "lena", at: day.start_of_day(), change: :taken_off(day) }
}

test "only a sorting lead takes a shelf off, in their own name, and only one that was added" {
  name = each(everyone)
  expect (fitting(name, 1, [lenas_fitting, ShelfRecord { ..lenas_removal, user_id: name }]) == "")
    == (name == "lena")
  for broken in [
    fitting("lena", 0, [lenas_removal]),
    fitting("lena", 1, [lenas_fitting, ShelfRecord { ..lenas_removal, user_id: "uma" }]),
    fitting("lena", 1, [lenas_fitting, ShelfRecord { ..lenas_removal, at: at - 24h }]),
    fitting("lena", 1, [lenas_fitting, ShelfRecord { ..removal_on(march(2)), at }]),
    fitting("lena", 2, [lenas_fitting, lenas_fitting, lenas_removal, lenas_removal]),
    fitting("lena", 1, []),
  ] {
    expect broken.contains("records a shelf")
  }
}

// Riverside has shelf G, and borrows `count` of Orchards' doors from March 3 until March 6. The
// labels have been recorded for the first `labelled` of those two moves.
fn office_with_loan(count: Int, labelled: Int) -> State {
  var db = State {}
  db.add_shelf_record(:riverside, lenas_fitting)
  (giver, receiver) = (opening_walk(:orchards), opening_walk(:riverside))
  for i, (id, day, lent) in [("out", 3, count), ("back", 6, 0)] {
    db.save_move(
      id,
      if i < labelled { signed_move(3).with_labels_moved("lena", at) } else { signed_move(3) },
    )
    made = Edition { move_id: id, starts_on: march(day), walk: giver[lent..] }
    db.add_edition(:orchards, made)
    db.add_edition(:riverside, Edition {
      ..made,
      walk: receiver + giver[..lent],
      shelf_record_count: 1,
    })
  }

  db
}

test "a shelf isn't taken off while a walk will need it, or labels may be on it" {
  (count, labelled, day) = (each(14, 15), each(0..=2), each(2, 5, 6))
  broken = broken_rule(office_with_loan(count, labelled), "lena", :sorting_lead, day: day, db => {
    db.add_shelf_record(:riverside, removal_on(march(day)))
  })

  is_empty = count == 14 or (labelled == 2 and day == 6)
  expect if is_empty { broken == "" } else { broken.contains("only an empty shelf") }
}

test "nobody takes a shelf off after making 300 records in 24 hours, on any frames" {
  (count, age, name) = (each(299, 300), each(24h - 1s, 24h), each("lena", "uma"))
  var before = State {}
  for i in 0..count {
    change = if i % 2 == 0 { ShelfChange.fitted } else { lenas_removal.change }
    before.add_shelf_record(:commons, ShelfRecord { user_id: name, at: at - age, change })
  }

  before.add_shelf_record(:riverside, ShelfRecord { ..lenas_fitting, user_id: "uma" })
  broken =
    broken_rule(before, "lena", :sorting_lead, db => db.add_shelf_record(:riverside, lenas_removal))
  is_over = count == 300 and age < 24h and name == "lena"
  expect if is_over { broken.contains("without limit") } else { broken == "" }
}

test "a frame that a removal leaves too small is noticed, even for one day" {
  (count, day) = (each(14, 15), each(2, 5, 6))
  var db = office_with_loan(count, 2)
  db.add_shelf_record(:riverside, removal_on(march(day)))
  expect db.do_editions_fit() == (count == 14 or day == 6)
}

test "a frame that has ever had fewer shelves than it began with is noticed" {
  var db = State {}
  db.shelf_records.put(3, [lenas_removal, lenas_fitting])
  expect not db.do_editions_fit()
}

test "a round with no addresses is noticed" {
  var db = State {}
  left = each(0, 1)
  shift_doors(edit db, opening_walk(:orchards).size - left, 0)
  expect db.do_editions_fit() == (left == 1)
}

test "only a round's carrier makes or changes a request for it" {
  name = each(everyone)
  own = Move(name, at, :orchards, :riverside, mill_lane())
  returned = signed_move(0).sent_back("tom", at, "No")
  for broken in [
    saving(name, none, own),
    saving(name, none, signed_move(0)),
    saving(name, signed_move(1), signed_move(1).revised(at, mill_lane(day: 16))),
    saving(name, returned, returned.revised(at, mill_lane())),
  ] {
    expect if name == "priya" { broken == "" } else { broken.contains("only a round's carrier") }
  }
}

test "a request only asks for addresses that are its round's" {
  others = proposal_for(:abbey, 1, 2)
  expect saving("priya", none, Move("priya", at, :orchards, :riverside, others))
    .contains("its round's")
  expect saving("priya", signed_move(0), signed_move(0).revised(at, others)).contains("its round's")
}

test "a request doesn't overlap another unfinished move" {
  before = office_with(Move("priya", at, :orchards, :riverside, mill_lane(1, 6)))
  first = each(6, 7)
  second = Move("priya", at, :orchards, :minster, mill_lane(first, 12))
  broken = broken_rule(before, "priya", :carrier, db => db.save_move("n", second))
  expect if first == 7 { broken == "" } else { broken.contains("doesn't overlap") }
}

test "changing the addresses or the date clears all signatures" {
  changed = Move { ..signed_move(2), proposal: each(mill_lane(first: 2), mill_lane(day: 16)) }
  expect saving("priya", signed_move(2), changed).contains("clears all signatures")
}

fn signed_next(was: Move, name: Str) -> Move {
  match was.turn() else never {
    :agree => was.agreed(name, at, after_bridge_street())
    :confirm => was.confirmed(name, at)
    :approve => was.approved(name, at)
  }
}

test "only the person whose turn it is signs or sends back, and in their own name" {
  (count, name) = (each(0..3), each(everyone))
  (was, is_due) = (signed_move(count), name == ["tom", "lena", "sam"][count])
  expect (saving(name, was, signed_next(was, name)) == "") == is_due
  expect (saving(name, was, was.sent_back(name, at, "No")) == "") == is_due
  expect saving(name, was, signed_next(was, "someone else")).contains("out of turn")
}

test "a signature can't be skipped, and the chosen place can't be changed under one" {
  expect saving("sam", signed_move(1), signed_move(3)).contains("out of turn")
  expect saving("priya", none, signed_move(1)) != ""
  elsewhere = Move {
    ..signed_move(2),
    placement: handover.Placement { after: none, is_reversed: false },
  }

  expect saving("lena", signed_move(1), elsewhere).contains("out of turn")
}

test "nobody signs their own request or signs twice, even after a promotion" {
  (was, name) = (signed_move(2), each("priya", "tom", "lena"))
  expect saving(name, was, was.approved(name, at), role: :supervisor).contains("their own request")
}

test "a request isn't sent back without a reason" {
  expect saving("tom", signed_move(0), Move { ..signed_move(0), status: :sent_back })
    .contains("sends back")
  expect saving("tom", signed_move(0), signed_move(0).sent_back("tom", at, "\u{ad}"))
    .contains("sends back")
}

test "only the giving carrier or a supervisor withdraws a request" {
  (was, name) = (signed_move(1), each(everyone))
  expect (saving(name, was, was.withdrawn(name, at)) == "") == (name == "priya" or name == "sam")
}

test "a decision is final, and history isn't rewritten" {
  withdrawn = signed_move(0).withdrawn("priya", at)
  expect saving("priya", withdrawn, Move { ..withdrawn, status: :signing }).contains("is final")
  expect saving("sam", signed_move(1), Move { ..signed_move(1), history: [] }).contains("is final")
  expect not is_allowed(office_with(withdrawn), "admin", :admin, db => db.moves.remove("m"))
}

test "nobody clears the signatures for no reason, or keeps them on a request that's sent back" {
  (was, name) = (signed_move(2), each(everyone))
  expect saving(name, was, Move { ..was, signatures: [], placement: none }).contains("are cleared")

  for kept in [was.withdrawn("priya", at), was.revised(at, with_note())] {
    expect saving("priya", was, Move { ..kept, signatures: [], placement: none })
      .contains("are cleared")
  }

  returned = was.sent_back("sam", at, "No")
  expect saving("sam", was, Move {
    ..returned,
    signatures: was.signatures,
    placement: was.placement,
  }).contains("are cleared")
}

fn with_note() -> Proposal { mill_lane(note: "Dog at 4") }

fn starting_soon(signatures: Int, day: Int = 4) -> Move {
  Move { ..signed_move(signatures), proposal: mill_lane(day: day) }
}

// A request before and after each thing that its history can say.
fn one_change_of_each_kind() -> List<(Move?, Move)> {
  returned = signed_move(1).sent_back("lena", at, "No")
  [
    (none, signed_move(0)),
    (some(signed_move(1)), signed_move(1).revised(at, mill_lane(day: 16))),
    (some(signed_move(1)), signed_move(1).revised(at, mill_lane(first: 2))),
    (some(signed_move(1)), signed_move(1).revised(at, with_note())),
    (some(signed_move(1)), returned),
    (some(returned), returned.revised(at, mill_lane())),
    (some(signed_move(1)), signed_move(1).withdrawn("priya", at)),
    (some(signed_move(0)), signed_move(1)),
    (some(signed_move(1)), signed_move(2)),
    (some(signed_move(2)), signed_move(3)),
    (some(starting_soon(3)), starting_soon(3).with_labels_moved("lena", at)),
  ]
}

test "each change adds one line to the history, which says who did what, and when" {
  changes = one_change_of_each_kind()
  (was, now) = changes[each(0..changes.size)]
  (earlier, line) = (was?.history else [], now.history.last() else never)
  expect saving(line.user_id, was, now) == ""

  var wrong: List<List<Event>> = [
    [line, line],
    [Event { ..line, user_id: "uma" }],
    [Event { ..line, at: at - 1h }],
  ]
  if line.deed is not :moved_labels { wrong.push([]) }  // Without its line, that changes nothing.
  for (_, other) in changes {
    deed = other.history.last()?.deed else never
    if deed != line.deed { wrong.push([Event { ..line, deed }]) }
  }

  for lines in wrong {
    // An earlier rule already looks for the reason why a request was sent back.
    lacks_reason = now.status is :sent_back and lines.last()?.deed != line.deed
    expect saving(line.user_id, was, Move { ..now, history: earlier + lines })
      .contains(if lacks_reason { "sends back" } else { "adds one line" })
  }
}

test "a line that changes the note has its words, and no other line makes some up" {
  returned = signed_move(1).sent_back("lena", at, "No")
  (was, proposal) = each(
    (signed_move(1), with_note()),
    (signed_move(1), Proposal { ..with_note(), starts_on: march(16) }),
    (signed_move(1), mill_lane(day: 16)),
    (returned, with_note()),
  )

  var now = was.revised(at, proposal)
  expect saving("priya", was, now) == ""

  for note_change in [
    none,
    some(NoteChange { was: "", now: "Dog at 4" }),
    some(NoteChange { was: "", now: "Cat at 4" }),
    some(NoteChange { was: "Cat at 4", now: "Dog at 4" }),
  ] {
    now.history[was.history.size].note_change = note_change
    is_true = (note_change else NoteChange { was: "", now: "" })
      == NoteChange { was: "", now: proposal.note }
    expect saving("priya", was, now).contains("has its words") != is_true
  }
}

test "only a sorting lead records the labels, after the approval and only once" {
  (was, name) = (starting_soon(each(0..=3)), each(everyone))
  recorded = was.with_labels_moved(name, at)
  broken = saving(name, was, recorded)
  expect if name == "lena" and was.status is :approved {
    broken == ""
  } else {
    broken.contains("labels")
  }

  expect saving(name, recorded, recorded.with_labels_moved(name, at)).contains("labels")
}

test "labels aren't recorded more than three days early" {
  day = each(1, 4, 5)
  was = starting_soon(3, day)
  broken = saving("lena", was, was.with_labels_moved("lena", at))
  expect if day == 5 { broken.contains("near the day") } else { broken == "" }
}

// Three moves for one day, approved in this order. The last is from Orchards to Riverside, and so
// is the second, whose labels were recorded out of order by an older release.
fn office_with_old_record(first_from: Round, first_to: Round) -> State {
  var db = State {}
  for (id, from, to) in [
    ("first", first_from, first_to),
    ("second", Round.orchards, Round.riverside),
    ("last", Round.orchards, Round.riverside),
  ] {
    approved = Move { ..starting_soon(3), from, to }
    db.save_move(id, if id == "second" { approved.with_labels_moved("lena", at) } else { approved })
    for round in [from, to] {
      db.add_edition(round, Edition { move_id: id, starts_on: march(4), walk: opening_walk(round) })
    }
  }

  db
}

test "labels aren't recorded ahead of an earlier move's, though a record that already was stands" {
  (from, to) = (each(Round.all), each(Round.all))
  if from == to { return }
  before = office_with_old_record(from, to)
  for (id, was) in [("first", Move { ..starting_soon(3), from, to }), ("last", starting_soon(3))] {
    broken = broken_rule(
      before,
      "lena",
      :sorting_lead,
      db => db.save_move(id, was.with_labels_moved("lena", at)),
    )

    is_ahead = id == "last" and [from, to].any(it => it is :orchards | :riverside)
    expect if is_ahead { broken.contains("every earlier move's") } else { broken == "" }
  }
}

// Priya had also changed its note this many times, at this moment.
fn padded(request: Move, count: Int, when: Moment) -> Move {
  line = Event { user_id: "priya", at: when, deed: :changed_note }
  Move { ..request, history: List.filled(count, line) + request.history }
}

test "a request with a full history can only be brought nearer to its end" {
  changes = one_change_of_each_kind()
  (was, now) = changes[each(1..changes.size)]
  (line, lines) = (now.history.last() else never, each(100, 101, 5000))
  (count, long_ago) = (lines - now.history.size, at - 24h)
  broken =
    saving(line.user_id, was.map(it => padded(it, count, long_ago)), padded(now, count, long_ago))
  is_restart = line.deed is :changed(_) | :changed_note | :sent_again
  expect if is_restart and lines > 100 { broken.contains("without limit") } else { broken == "" }
}

test "nobody makes a request after adding 300 lines in 24 hours" {
  (lines, age) = (each(299, 300), each(24h - 1s, 24h))
  before = office_with(padded(signed_move(0).withdrawn("priya", at), lines - 2, at - age))
  broken = broken_rule(before, "priya", :carrier, db => db.save_move("n", signed_move(0)))
  expect if lines == 300 and age < 24h { broken.contains("without limit") } else { broken == "" }
}

test "an approval and its change to the rounds only come together, and before the start date" {
  before = office_with(signed_move(2))
  expect broken_rule(before, "sam", :supervisor, db => db.save_move("m", signed_move(3)))
    .contains("as it was signed")
  expect broken_rule(before, "sam", :supervisor, db => db.carry_out("m", signed_move(3)))
    .contains("only by an approval")
  on_the_day = signed_move(2).approved("sam", march(15).start_of_day())
  too_late = broken_rule(before, "sam", :supervisor, day: 15, db => {
    db.save_move("m", on_the_day)
    db.carry_out("m", on_the_day)
  })

  expect too_late.contains("only in the future")
}

// The rule that Sam breaks by approving Mill Lane's move, and saving these walks for it.
fn approving_with(walks: Walks, day: Int = 15) -> Text {
  broken_rule(office_with(signed_move(2)), "sam", :supervisor, db => {
    db.save_move("m", signed_move(3))
    db.add_edition(:orchards, Edition { move_id: "m", starts_on: march(day), walk: walks.giver })
    db.add_edition(:riverside, Edition {
      move_id: "m",
      starts_on: march(day),
      walk: walks.receiver,
    })
  })
}

test "an approval moves all of the stretch, to the place, direction and day that were signed for" {
  (before, stretch) = (State {}.final_walks(:orchards, :riverside), mill_lane().stretch)
  chosen = after_bridge_street()
  right = handover.hand_over(before, stretch, chosen)
  expect approving_with(right) == ""
  expect approving_with(right, day: 16).contains("as it was signed")
  for wrong in [
    copy before,
    handover.hand_over(before, mill_lane(last: 11).stretch, chosen),
    handover.hand_over(before, stretch, handover.Placement { ..chosen, is_reversed: false }),
    handover.hand_over(before, stretch, handover.Placement { ..chosen, after: none }),
    Walks { ..right, giver: right.giver.reversed() },
  ] {
    expect approving_with(wrong).contains("as it was signed")
  }
}

test "a stretch that the giver doesn't have isn't approved" {
  was = Move { ..signed_move(2), proposal: proposal_for(:abbey, 1, 2) }
  expect saving("sam", was, was.approved("sam", at)).contains("as it was signed")
}

test "only the receiving carrier may sign while the frame has no room" {
  (count, size) = (each(0..3), each(14, 15))
  proposal = proposal_for(:russet, 1, size)
  (was, name) = (Move { ..signed_move(count), proposal }, ["tom", "lena", "sam"][count])
  broken = saving(name, was, signed_next(was, name))
  expect if count == 0 or size == 14 { broken == "" } else { broken.contains("no room") }
}

test "an approval isn't saved on top of rows that have lost an address, or overfill a frame" {
  (minster, commons) = (opening_walk(:minster), opening_walk(:commons))
  (gained, rule) = each((0, "exactly one round"), (5, "fits its frame"))
  var before = office_with(signed_move(2))
  before.add_edition(:minster, Edition { move_id: "old", starts_on: march(1), walk: minster[5..] })
  before.add_edition(:commons, Edition {
    move_id: "old",
    starts_on: march(1),
    walk: commons + minster[..gained],
  })

  broken = broken_rule(before, "sam", :supervisor, db => {
    db.save_move("m", signed_move(3))
    db.carry_out("m", signed_move(3))
  })

  expect broken.contains(rule)
}

// ## New houses

// The admin's request for 1–8 Water Lane on Riverside, with its first few signatures.
fn new_houses(signatures: Int, proposal: Proposal = water_lane(day: 15)) -> Move {
  var request = Move("admin", at, none, :riverside, proposal)
  for name in ["tom", "lena", "sam"][..signatures] { request = signed_next(request, name) }
  request
}

test "only an admin asks for new houses, and only that admin changes the request" {
  name = each(everyone)
  own = Move(name, at, none, :riverside, new_houses(0).proposal)
  expect (saving(name, none, own) == "") == (name == "admin")

  role = each(Role.all)
  changed = new_houses(1).revised(at, Proposal { ..own.proposal, note: "Plot 4" })
  broken = saving(name, new_houses(1), changed, role: role)
  expect if name == "admin" and role is :admin {
    broken == ""
  } else {
    broken.contains("only an admin")
  }
}

test "only an admin or a supervisor withdraws a request for new houses" {
  (was, name) = (new_houses(1), each(everyone))
  expect (saving(name, was, was.withdrawn(name, at)) == "") == (name == "admin" or name == "sam")
}

test "an address isn't asked for or approved as a new house" {
  var before = office_with(none)
  before.carry_out("old", new_houses(3, proposal_for(:russet, 17, 18)))
  (first, is_taken) = each((16, true), (18, true), (19, false))
  house = proposal_for(:russet, first, first)
  asked = broken_rule(before, "admin", :admin, db => db.save_move("m", new_houses(0, house)))

  before.save_move("m", new_houses(2, house))
  approved = broken_rule(before, "sam", :supervisor, db => {
    db.save_move("m", new_houses(3, house))
    db.carry_out("m", new_houses(3, house))
  })

  for broken in [asked, approved] {
    expect if is_taken { broken.contains("added only once") } else { broken == "" }
  }
}

test "an approval adds just the houses that were signed for, and a move adds none" {
  var right = State {}
  right.carry_out("m", new_houses(3))
  edition = copy right.editions_of(:riverside)[0]
  for saved in [
    copy edition,
    Edition { ..edition, new_houses: none },
    Edition { ..edition, new_houses: doors(:water, 1, 9) },
    Edition { ..edition, walk: edition.walk.reversed() },
    Edition { ..edition, starts_on: march(16) },
    Edition { ..edition, shelf_record_count: 1 },
  ] {
    broken = broken_rule(office_with(new_houses(2)), "sam", :supervisor, db => {
      db.save_move("m", new_houses(3))
      db.add_edition(:riverside, saved)
    })

    expect if saved == edition { broken == "" } else { broken.contains("as it was signed") }
  }

  with_houses = broken_rule(office_with(signed_move(2)), "sam", :supervisor, db => {
    db.save_move("m", signed_move(3))
    db.carry_out("m", signed_move(3))
    db.editions.put(3, [
      Edition { ..db.editions_of(:riverside)[0], new_houses: edition.new_houses },
    ])
  })

  expect with_houses.contains("as it was signed")
}
