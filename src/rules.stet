// The tests behind `State.rules`. Each compares a request as it `was`, which is none for a new one,
// with how it is `now`. They don't call access.stet or handover.stet, so that a slip there isn't
// repeated here.
part of state

// Whoever is making the change, and when.
data Actor { id: Text, rank: Int, at: Moment }

// A request is never removed, so removing one fails every test.
fn State.all_changed_moves(self, before: State, is_allowed: fn(Text, Move?, Move) -> Bool) -> Bool {
  @moves.all_changes(before.moves, (id, old_row, new_row) => {
    new_row is some(row) and is_allowed(id, old_row.map(it => opened(it)), opened(row))
  })
}

fn is_authors_work(db: State, actor: Actor, was: Move?, now: Move) -> Bool {
  is_author = now.author_id == actor.id and is_giver(db, actor, now)
  earlier = was else return is_author
  is_sent_again = earlier.status is :sent_back and now.status is :signing
  (earlier.author_id, earlier.from, earlier.to) == (now.author_id, now.from, now.to)
    and (is_author or (earlier.proposal == now.proposal and not is_sent_again))
}

// A stretch is given by its round's carrier, and new houses by an admin.
fn is_giver(db: State, actor: Actor, request: Move) -> Bool {
  from = request.from else return roles.with_rank(actor.rank) is :admin
  db.carrier_id(from) == actor.id
}

// The terms are what people sign for, which is all of a proposal but its note.
fn has_same_terms(was: Move, now: Move) -> Bool {
  was.proposal.stretch == now.proposal.stretch and was.proposal.starts_on == now.proposal.starts_on
}

// Otherwise a carrier could tie up a colleague's street, in a request that the colleague can't see.
fn is_own_stretch(db: State, was: Move?, now: Move) -> Bool {
  from = now.from else return true
  (stretch, own) = (now.proposal.stretch, db.final_walk(from))
  was?.proposal.stretch == stretch or stretch.addresses().all(door => own.has(door))
}

// This is tested when the numbers are asked for, and again when they're approved.
fn is_added_once(db: State, was: Move?, now: Move) -> Bool {
  stretch = now.proposal.stretch
  is_approval = now.status is :approved and was?.status != :approved
  now.from is not none
    or (was?.proposal.stretch == stretch and not is_approval)
    or db.first_taken(stretch) is none
}

fn is_unsigned_if_changed(was: Move?, now: Move) -> Bool {
  now.signatures.is_empty() or (was is some(earlier) and has_same_terms(earlier, now))
}

fn is_cleared_rightly(was: Move?, now: Move) -> Bool {
  earlier = was else return true
  if now.status is :sent_back and earlier.status is not :sent_back {
    return now.signatures.is_empty()
  }

  now.signatures.size >= earlier.signatures.size or not has_same_terms(earlier, now)
}

fn is_signer_independent(was: Move?, now: Move) -> Bool {
  earlier = was else return now.signatures.is_empty()
  added = now.signatures.get(earlier.signatures.size) else return true
  added.user_id != now.author_id and earlier.signatures.all(it => it.user_id != added.user_id)
}

// The signatures are cleared, or stay as they are, or gain the actor's own in its turn.
fn is_signed_in_turn(db: State, actor: Actor, was: Move?, now: Move) -> Bool {
  if now.signatures.is_empty() { return true }
  earlier = was else return false
  count = earlier.signatures.size
  if count > 0 and now.placement != earlier.placement { return false }

  now.signatures == earlier.signatures
    or (now.signatures.size == count + 1
      and now.signatures[..count] == earlier.signatures
      and now.signatures[count] == Signature { user_id: actor.id, at: actor.at }
      and is_actors_turn(db, actor, earlier))
}

fn is_actors_turn(db: State, actor: Actor, request: Move) -> Bool {
  request.status is :signing and match request.signatures.size {
    0 => db.carrier_id(request.to) == actor.id
    1 => roles.with_rank(actor.rank) is :sorting_lead
    else => roles.with_rank(actor.rank) is :supervisor
  }
}

fn is_stopped_rightly(db: State, actor: Actor, was: Move?, now: Move) -> Bool {
  earlier = was else return now.status is :signing
  if now.status == earlier.status { return true }
  match now.status {
    :sent_back => is_actors_turn(db, actor, earlier)
      and now.history.last()?.deed is some(:sent_back(reason))
      and writing.is_readable(reason)
    :withdrawn => is_giver(db, actor, now) or roles.with_rank(actor.rank) is :supervisor
    :signing | :approved => true
  }
}

fn is_record_kept(was: Move?, now: Move) -> Bool {
  earlier = was else return true
  count = earlier.history.size
  is_decided = earlier.status is :approved | :withdrawn
  now.history.size >= count
    and now.history[..count] == earlier.history
    and (not is_decided or Move { ..now, history: earlier.history } == earlier)
}

// A stale screen is known by its count of these lines, so no change may go without one.
fn is_recorded(actor: Actor, was: Move?, now: Move) -> Bool {
  if was == now { return true }
  line = now.history.last() else return false
  now.history.size - 1 == (was?.history.size else 0)
    and line.user_id == actor.id
    and line.at == actor.at
    and is_what_happened(line.deed, was, now)
}

fn is_what_happened(deed: Deed, was: Move?, now: Move) -> Bool {
  earlier = was else return deed == :proposed(now.proposal)
  (count, same_terms) = (earlier.signatures.size, has_same_terms(earlier, now))
  same_proposal = now.proposal == earlier.proposal
  same_status = now.status == earlier.status
  same_signatures = now.signatures == earlier.signatures
  match deed {
    :proposed(_) => false
    :changed(proposal) => proposal == now.proposal and not same_terms and now.status is :signing
    :changed_note => same_terms and not same_proposal and same_status and same_signatures
    :sent_again => same_terms and earlier.status is :sent_back and now.status is :signing
    :signed(step) => same_proposal
      and Int(step) == count
      and now.signatures.size == count + 1
      and now.status is :signing | :approved
    :sent_back(_) => same_proposal and not same_status and now.status is :sent_back
    :withdrew => same_proposal and same_signatures and not same_status and now.status is :withdrawn
    :moved_labels => same_proposal and same_signatures and same_status
  }
}

// A request's first line has its first note, in the proposal.
fn is_note_recorded(was: Move?, now: Move) -> Bool {
  earlier = was else return true
  line =
    now.history.get(earlier.history.size) else return now.proposal.note == earlier.proposal.note
  words = line.note_change else return now.proposal.note == earlier.proposal.note
  words.was == earlier.proposal.note and words.now == now.proposal.note
}

fn are_labels_recorded_rightly(actor: Actor, was: Move?, now: Move) -> Bool {
  earlier = was else return true
  if now.history.get(earlier.history.size)?.deed is not some(:moved_labels) { return true }
  roles.with_rank(actor.rank) is :sorting_lead
    and earlier.status is :approved
    and earlier.history.all(line => line.deed is not :moved_labels)
}

fn are_labels_in_time(db: State, id: Str, was: Move?, now: Move, today: Date) -> Bool {
  earlier = was else return true
  if now.history.get(earlier.history.size)?.deed is not some(:moved_labels) { return true }
  db.are_labels_due(id, now, today)
}

// They're at most three days early, and neither frame is still waiting for an earlier move's. This
// is public for claims. It reads hidden requests, so it mustn't decide what a carrier is shown.
pub fn State.are_labels_due(self, id: Str, request: Move, today: Date) -> Bool {
  time.days_between(today, request.proposal.starts_on) <= 3
    and (request.from is not some(from) or is_frame_ready(self, from, id))
    and is_frame_ready(self, request.to, id)
}

// A round's editions are in the order of their approvals.
fn is_frame_ready(db: State, round: Round, id: Str) -> Bool {
  editions = db.editions_of(round)
  count = editions.find_where(it => it.move_id == id) else editions.size
  editions[..count].all(it => has_labels(db, it))
}

// Whether the labels have been recorded for the move that made this edition.
fn has_labels(db: State, made: Edition) -> Bool {
  db.moves.get(made.move_id) is not some(stored)
    or opened(stored).history.any(line => line.deed is :moved_labels)
}

// Past either limit, a change has to bring a request nearer to its end, so only four more can
// follow.
fn is_within_quota(db: State, actor: Actor, was: Move?, now: Move) -> Bool {
  if was is some(earlier) and (earlier == now or steps_left(now) < steps_left(earlier)) {
    return true
  }

  now.history.size <= quota.most_lines_in_a_request
    and db.recent_lines(actor.id, actor.at) < quota.most_lines_in_a_day
}

// The most changes that can be made to it without its author starting it again.
fn steps_left(request: Move) -> Int {
  match request.status {
    :signing => 4 - request.signatures.size
    :sent_back => 1
    :approved => Int(request.history.all(line => line.deed is not :moved_labels))
    :withdrawn => 0
  }
}

// A sorting lead or a supervisor only signs while the receiver's frame has room.
fn is_signed_with_room(db: State, was: Move?, now: Move) -> Bool {
  if now.signatures.size <= max(1, was?.signatures.size else 0) { return true }
  Stretch { first, last, .. } = now.proposal.stretch
  db.final_walk(now.to).size + last - first + 1 <= frame.capacity(db.current_shelves(now.to))
}

// Every door of the stretch leaves the giver's walk, if there's one, and joins the receiver's at
// the chosen place.
fn is_carried_out(before: State, after: State, id: Str, approved: Move) -> Bool {
  Proposal { stretch, starts_on, .. } = approved.proposal
  placement = approved.placement else return false
  receiver = before.final_walk(approved.to)
  place = if placement.after is some(door) {
    (receiver.find(door) else return false) + 1
  } else {
    0
  }

  doors = stretch.walked(placement.is_reversed)
  longer = Edition { move_id: id, starts_on, walk: receiver[..place] + doors + receiver[place..] }
  from = approved.from
    else return ends_with(after, approved.to, Edition { ..longer, new_houses: stretch })
  giver = before.final_walk(from)
  shorter = Edition { move_id: id, starts_on, walk: giver.filter(door => not stretch.has(door)) }
  doors.all(door => giver.has(door))
    and ends_with(after, from, shorter)
    and ends_with(after, approved.to, longer)
}

// The round's last edition is this one, with the shelves that the frame has now.
fn ends_with(db: State, round: Round, expected: Edition) -> Bool {
  db.editions_of(round).last()
    == Edition { ..expected, shelf_record_count: db.shelf_records_of(round).size }
}

// A round gains one edition, from a move of its own that this change approves.
fn is_approved_edition(
  before: State,
  after: State,
  round_number: Int,
  was: [Edition],
  now: [Edition],
  today: Date,
) -> Bool {
  if now.size != was.size + 1 or now[..was.size] != was { return false }
  Edition { move_id, starts_on, .. } = now[was.size]
  pending = opened(before.moves.get(move_id) else return false)
  approved = opened(after.moves.get(move_id) else return false)
  pending.status is :signing
    and approved.status is :approved
    and (approved.from?.number == round_number or approved.to.number == round_number)
    and starts_on > today
    and starts_on >= (was.last()?.starts_on else starts_on)
}

// A frame gains or loses one shelf, which a sorting lead records in their own name.
fn is_next_shelf_record(
  actor: Actor,
  round_number: Int,
  was: [ShelfRecord],
  now: [ShelfRecord],
) -> Bool {
  round = Round.all.first_where(it => it.number == round_number) else return false
  change = now.last()?.change else return false
  roles.with_rank(actor.rank) is :sorting_lead
    and now == was + [ShelfRecord { user_id: actor.id, at: actor.at, change }]
    and match change {
      :fitted => count_shelves(round, now) <= 10
      :taken_off(on) =>
        on == calendar.today(actor.at) and count_shelves(round, now) >= round.first_shelves
    }
}

fn is_removal(now: [ShelfRecord]) -> Bool { now.last()?.change is some(:taken_off(_)) }

// Any walk that reaches the shelf has been replaced by today, and the labels have been recorded for
// both the move that made it and the next. Like `are_labels_due`, this is public for claims.
pub fn State.is_bottom_shelf_empty(self, round: Round, today: Date) -> Bool {
  spec saved = @editions_of(round)
  claim result == every i in 0..saved.size {
    saved[i].walk.size <= 12 * (@current_shelves(round) - 1)
      or ((any later in i + 1..saved.size { saved[later].starts_on <= today })
        and has_labels(self, saved[i])
        and has_labels(self, saved[i + 1]))
  }

  (editions, slots_left) = (@editions_of(round), 12 * (@current_shelves(round) - 1))
  for i, it in editions {
    if it.walk.size <= slots_left { continue }
    if not editions[i + 1..].any(later => later.starts_on <= today) { return false }
    if not (has_labels(self, it) and has_labels(self, editions[i + 1])) { return false }
  }

  true
}
