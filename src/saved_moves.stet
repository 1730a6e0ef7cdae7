// Saving a request, and the questions that need a look at every request.
part of state

// This is private to the module, so that only the rules and the searches below can use it.
fn opened(stored: Private<Move>) -> Move {
  stored.read(private_rows.read_as(stored.owner)) else panic("a row's owner can read it")
}

// Says, for claims, that this is the request that's saved under `id`.
pub spec fn State.has_move(self, id: Str, request: Move) -> Bool {
  @moves.row(id) is some(stored) and identical(opened(stored), request)
}

// Whether no unfinished move but `own_id` has any of the stretch's addresses. This looks at every
// request, so it doesn't say which is in the way: the caller may not be allowed to know.
pub fn State.is_free(self, own_id: Str, stretch: Stretch, today: Date) -> Bool {
  claim result == every id: Text {
    if id != own_id and @moves.row(id) is some(stored) {
      not is_in_the_way(opened(stored), stretch, today)
    }
  }

  for row in @moves.all() {
    if row.key() != own_id and is_in_the_way(opened(row.value()), stretch, today) {
      prove @moves.row(row.key()) is some(stored) and is_in_the_way(opened(stored), stretch, today)
      return false
    }
  }

  true
}

fn is_in_the_way(other: Move, stretch: Stretch, today: Date) -> Bool {
  // The rule and the code both call this, so it has a claim of its own.
  spec held = other.proposal.stretch
  spec has_started = other.status is :approved and other.proposal.starts_on <= today
  claim result
    == (other.status is not :withdrawn
      and not has_started
      and held.street == stretch.street
      and max(held.first, stretch.first) <= min(held.last, stretch.last))

  other.is_unfinished(today) and other.proposal.stretch.overlaps(stretch)
}

// How many lines this person has added to requests' histories in the 24 hours before `now`.
pub fn State.recent_lines(self, user_id: Str, now: Moment) -> Int {
  var count = 0
  for row in @moves.all() {
    count += opened(row.value()).history.count(it => it.user_id == user_id and now - it.at < 24h)
  }

  count
}

pub fn State.save_move(edit self, id: Str, saved: Move) {
  claim @has_move(id, saved) and @moves.differs_only_at(old @moves, id)

  @moves.put(id, Private(saved.author_id, saved))
}
