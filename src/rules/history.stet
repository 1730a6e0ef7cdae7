// The rules about a request's history: what's there stays, each change adds to it, and it has a
// limit.
part of state

fn guard_history(before: State, after: State, edit tx: saved_state.Tx, actor: Actor) {
  kept_past = tx.keeps_rule(
    "a decision is final, and history isn't rewritten",
    after.all_changed_moves(before, (_, was, now) => is_past_unchanged(was, now)),
  )
  proved require kept_past

  kept_one_line = tx.keeps_rule(
    "each change adds one line to the history, which says who did what, and when",
    after.all_changed_moves(before, (_, was, now) => has_one_true_line(actor, was, now)),
  )
  proved require kept_one_line

  kept_notes = tx.keeps_rule(
    "a line that changes the note has its words, before and after",
    after.all_changed_moves(before, (_, was, now) => is_note_recorded(was, now)),
  )
  proved require kept_notes

  kept_quota = tx.keeps_rule(
    "no request's history, and nobody's work in a day, grows without limit",
    after.all_changed_moves(before, (_, was, now) => is_within_quota(before, actor, was, now)),
  )
  proved require kept_quota
}

// The old lines stay, and once it's approved or withdrawn, so does everything else.
fn is_past_unchanged(was: Move?, now: Move) -> Bool {
  earlier = was else return true
  count = earlier.history.size
  is_decided = earlier.status is :approved | :withdrawn
  now.history.size >= count
    and now.history[..count] == earlier.history
    and (not is_decided or Move { ..now, history: earlier.history } == earlier)
}

// A stale screen is known by its count of these lines, so no change may go without one.
fn has_one_true_line(actor: Actor, was: Move?, now: Move) -> Bool {
  if was == now { return true }
  line = now.history.last() else return false
  now.history.size - 1 == (was?.history.size else 0)
    and line.user_id == actor.id
    and line.at == actor.at
    and is_what_happened(line.deed, was, now)
}

fn is_what_happened(deed: Deed, was: Move?, now: Move) -> Bool {
  earlier = was else return deed == :proposed(now.proposal)
  (count, same_terms) = (earlier.signatures.size, has_same_terms(earlier, now))
  same_proposal = now.proposal == earlier.proposal
  same_status = now.status == earlier.status
  same_signatures = now.signatures == earlier.signatures
  match deed {
    :proposed(_) => false
    :changed(proposal) => proposal == now.proposal and not same_terms and now.status is :signing
    :changed_note => same_terms and not same_proposal and same_status and same_signatures
    :sent_again => same_terms and earlier.status is :sent_back and now.status is :signing
    :signed(step) => same_proposal
      and Int(step) == count
      and now.signatures.size == count + 1
      and now.status is :signing | :approved
    :sent_back(_) => same_proposal and not same_status and now.status is :sent_back
    :withdrew => same_proposal and same_signatures and not same_status and now.status is :withdrawn
    :moved_labels => same_proposal and same_signatures and same_status
  }
}

// A request's first line has its first note, in the proposal.
fn is_note_recorded(was: Move?, now: Move) -> Bool {
  earlier = was else return true
  line =
    now.history.get(earlier.history.size) else return now.proposal.note == earlier.proposal.note
  words = line.note_change else return now.proposal.note == earlier.proposal.note
  words.was == earlier.proposal.note and words.now == now.proposal.note
}

// Past either limit, a change has to bring a request nearer to its end, so only four more can
// follow.
fn is_within_quota(db: State, actor: Actor, was: Move?, now: Move) -> Bool {
  if was is some(earlier) and (earlier == now or steps_left(now) < steps_left(earlier)) {
    return true
  }

  now.history.size <= quota.most_lines_in_a_request
    and db.recent_lines(actor.id, actor.at) < quota.most_lines_in_a_day
}

// The most changes that can be made to it without its author starting it again.
fn steps_left(request: Move) -> Int {
  match request.status {
    :signing => 4 - request.signatures.size
    :sent_back => 1
    :approved => Int(request.history.all(line => line.deed is not :moved_labels))
    :withdrawn => 0
  }
}
