// The rules about fitting a shelf and taking one off.
part of state

fn guard_shelves(before: State, after: State, edit tx: saved_state.Tx, actor: Actor, today: Date) {
  kept_shelves = tx.keeps_rule(
    "only a sorting lead records a shelf, and a frame has from its first shelves to ten",
    after.shelf_records.all_changes(before.shelf_records, (number, was, now) => {
      is_next_shelf_record(actor, number, was else [], now else [])
    }),
  )
  proved require kept_shelves

  kept_empty = tx.keeps_rule(
    "only an empty shelf is taken off",
    after.shelf_records.all_changes(before.shelf_records, (number, _, now) => {
      not is_removal(now else [])
        or Round.all.all(it => it.number != number or before.is_bottom_shelf_empty(it, today))
    }),
  )
  proved require kept_empty

  kept_shelf_quota = tx.keeps_rule(
    "nobody's records of shelves in a day grow without limit",
    after.shelf_records.all_changes(before.shelf_records, (_, _, now) => {
      not is_removal(now else [])
        or before.recent_shelf_records(actor.id, actor.at) < quota.most_lines_in_a_day
    }),
  )
  proved require kept_shelf_quota
}

// A frame gains or loses one shelf, which a sorting lead records in their own name.
fn is_next_shelf_record(
  actor: Actor,
  round_number: Int,
  was: [ShelfRecord],
  now: [ShelfRecord],
) -> Bool {
  round = Round.all.first_where(it => it.number == round_number) else return false
  change = now.last()?.change else return false
  roles.with_rank(actor.rank) is :sorting_lead
    and now == was + [ShelfRecord { user_id: actor.id, at: actor.at, change }]
    and match change {
      :fitted => count_shelves(round, now) <= 10
      :taken_off(on) =>
        on == calendar.today(actor.at) and count_shelves(round, now) >= round.first_shelves
    }
}

fn is_removal(now: [ShelfRecord]) -> Bool { now.last()?.change is some(:taken_off(_)) }

// Any walk that reaches the shelf has been replaced by today, and the labels have been recorded for
// both the move that made it and the next. Like `are_labels_due`, this is public for claims.
pub fn State.is_bottom_shelf_empty(self, round: Round, today: Date) -> Bool {
  spec saved = @editions_of(round)
  claim result == every i in 0..saved.size {
    saved[i].walk.size <= 12 * (@current_shelves(round) - 1)
      or ((any later in i + 1..saved.size { saved[later].starts_on <= today })
        and has_labels(self, saved[i])
        and has_labels(self, saved[i + 1]))
  }

  (editions, slots_left) = (@editions_of(round), 12 * (@current_shelves(round) - 1))
  for i, it in editions {
    if it.walk.size <= slots_left { continue }
    if not editions[i + 1..].any(later => later.starts_on <= today) { return false }
    if not (has_labels(self, it) and has_labels(self, editions[i + 1])) { return false }
  }

  true
}
