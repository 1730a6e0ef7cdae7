// The rules about how an approval, and nothing else, changes a round's walk.
part of state

fn guard_walks(before: State, after: State, edit tx: saved_state.Tx, today: Date) {
  is_moved_as_signed = after.all_changed_moves(before, (id, was, now) => {
    was?.status == :approved or now.status != :approved or is_carried_out(before, after, id, now)
  })

  // Its proof needs the giver to have no address twice, so it rests on `is_valid`.
  tx.guard_rule("an approval moves the whole stretch as it was signed", is_moved_as_signed)
  if not tx.skips_proof {
    proved require if before.is_valid() { is_moved_as_signed }
  }

  kept_editions = tx.keeps_rule(
    "a round changes only by an approval, and only in the future",
    after.editions.all_changes(before.editions, (number, was, now) => {
      is_approved_edition(before, after, number, was else [], now else [], today)
    }),
  )
  proved require kept_editions
}

// Every door of the stretch leaves the giver's walk, if there's one, and joins the receiver's at
// the chosen place.
fn is_carried_out(before: State, after: State, id: Str, approved: Move) -> Bool {
  Proposal { stretch, starts_on, .. } = approved.proposal
  placement = approved.placement else return false
  receiver = before.final_walk(approved.to)
  place = if placement.after is some(door) {
    (receiver.find(door) else return false) + 1
  } else {
    0
  }

  doors = stretch.walked(placement.is_reversed)
  longer = Edition { move_id: id, starts_on, walk: receiver[..place] + doors + receiver[place..] }
  from = approved.from
    else return ends_with(after, approved.to, Edition { ..longer, new_houses: stretch })
  giver = before.final_walk(from)
  shorter = Edition { move_id: id, starts_on, walk: giver.filter(door => not stretch.has(door)) }
  doors.all(door => giver.has(door))
    and ends_with(after, from, shorter)
    and ends_with(after, approved.to, longer)
}

// The round's last edition is this one, with the shelves that the frame has now.
fn ends_with(db: State, round: Round, expected: Edition) -> Bool {
  db.editions_of(round).last()
    == Edition { ..expected, shelf_record_count: db.shelf_records_of(round).size }
}

// A round gains one edition, from a move of its own that this change approves.
fn is_approved_edition(
  before: State,
  after: State,
  round_number: Int,
  was: [Edition],
  now: [Edition],
  today: Date,
) -> Bool {
  if now.size != was.size + 1 or now[..was.size] != was { return false }
  Edition { move_id, starts_on, .. } = now[was.size]
  pending = opened(before.moves.get(move_id) else return false)
  approved = opened(after.moves.get(move_id) else return false)
  pending.status is :signing
    and approved.status is :approved
    and (approved.from?.number == round_number or approved.to.number == round_number)
    and starts_on > today
    and starts_on >= (was.last()?.starts_on else starts_on)
}
