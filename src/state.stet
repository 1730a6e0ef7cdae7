// What the server saves, and the rules that it follows. Rows are held in memory, and each change is
// synced to a log on disk before the reply is sent.
part approvals
part coverage
part rules
part saved_moves
part saved_rounds
part schedule
part shelf_days
part shelf_proofs
part shelf_records

import time { Date }
import server/members
import server/private_rows { Private }
import server/saved_state
import server/store
import ../share/frame
import ../share/handover { Walks }
import ../share/proposal { Proposal }
import ../share/roles { Role }
import ../share/round { Round }
import ../share/town { Address, Stretch }
import ../share/walk { Walk }
import ../share/writing
import ./calendar
import ./edition { Edition }
import ./move { Deed, Move, Signature }
import ./quota

// A form shows the message that follows each `where`.
pub type UserName = Text
  where not it.is_blank() and it.char_count() <= 100, "Enter a name of up to 100 characters."

// Everyone in the office may see all of this but `moves`, which they read through access.stet.
pub type State {
  // By user id. Show these to others, and not email addresses.
  pub names: store.Table<Text, UserName> = store.Table(),
  pub carriers: store.Table<Int, Text> = store.Table(),  // user ids, by the round's number
  pub editions: store.Table<Int, List<Edition>> = store.Table(),  // likewise, and oldest first
  pub shelf_records: store.Table<Int, List<ShelfRecord>> = store.Table(),  // likewise
  pub moves: store.Table<Text, Private<Move>> = store.Table(),  // by id
}

pub State is store.Tables { shelf_records as "fittings" }

pub const database = saved_state.Database<State>.new()

// Users sign in with an email address that they've shown is theirs. Their session is in a cookie.
pub const store_options: saved_state.Options = saved_state.Options {
  members: members.Options {
    token_transport: :cookie,
    names: :confirmed_emails,
    // So that an admin who leaves can be removed by another.
    top_role: Role.admin.rank(),
  },
}

pub State is saved_state.Stored {
  keeps_members = true
  keeps_jobs = true
  staff_role = Role.supervisor.rank()  // The lowest rank for an export that takes `Staff`.

  // This runs after every change, whichever mutation or job made it. If a rule is broken, nothing
  // is saved. Each `proved require` has the prover show that no mutation can break its rule.
  fn rules(before: State, after: State, edit tx: saved_state.Tx) {
    State { names, carriers, editions, shelf_records, moves: _ } = after
    is_staff = tx.role >= Role.supervisor.rank()

    only_own_name = names.all_changes(before.names, (member_id, _, _) => member_id == tx.user_id)
    tx.guard_rule("only staff can set someone else's name", is_staff or only_own_name)

    can_read_names = names.all_changes(
      before.names,
      (_, _, now) => now is not some(name) or writing.is_readable(name),
    )
    tx.guard_rule("a new name has something to read", can_read_names)

    same_carriers = carriers.all_changes(before.carriers, (_, _, _) => false)
    kept_carriers = tx.keeps_rule("only staff say who walks a round", is_staff or same_carriers)
    proved require kept_carriers

    actor = Actor { id: tx.user_id, rank: tx.role, at: tx.now }
    today = calendar.today(tx.now)

    kept_authors = tx.keeps_rule(
      "only a round's carrier makes or changes a request for it, and only an admin one for new houses",
      after.all_changed_moves(before, (_, was, now) => is_authors_work(before, actor, was, now)),
    )
    proved require kept_authors

    kept_own = tx.keeps_rule(
      "a request only asks for addresses that are its round's",
      after.all_changed_moves(before, (_, was, now) => is_own_stretch(before, was, now)),
    )
    proved require kept_own

    kept_new = tx.keeps_rule(
      "an address is added only once",
      after.all_changed_moves(before, (_, was, now) => is_added_once(before, was, now)),
    )
    proved require kept_new

    kept_apart = tx.keeps_rule(
      "a request doesn't overlap another unfinished move",
      after.all_changed_moves(before, (id, was, now) => {
        stretch = now.proposal.stretch
        was?.proposal.stretch == stretch or after.is_free(id, stretch, today)
      }),
    )
    proved require kept_apart

    kept_clearing = tx.keeps_rule(
      "changing the addresses or the date clears all signatures",
      after.all_changed_moves(before, (_, was, now) => is_unsigned_if_changed(was, now)),
    )
    proved require kept_clearing

    kept_independence = tx.keeps_rule(
      "nobody signs their own request, or signs twice",
      after.all_changed_moves(before, (_, was, now) => is_signer_independent(was, now)),
    )
    proved require kept_independence

    kept_turns = tx.keeps_rule(
      "nobody signs out of turn",
      after.all_changed_moves(before, (_, was, now) => is_signed_in_turn(before, actor, was, now)),
    )
    proved require kept_turns

    kept_stops = tx.keeps_rule(
      "only the right person sends back or withdraws a request",
      after.all_changed_moves(before, (_, was, now) => is_stopped_rightly(before, actor, was, now)),
    )
    proved require kept_stops

    kept_record = tx.keeps_rule(
      "a decision is final, and history isn't rewritten",
      after.all_changed_moves(before, (_, was, now) => is_record_kept(was, now)),
    )
    proved require kept_record

    kept_signatures = tx.keeps_rule(
      "signatures are cleared by sending back, and otherwise only by new addresses or a new date",
      after.all_changed_moves(before, (_, was, now) => is_cleared_rightly(was, now)),
    )
    proved require kept_signatures

    kept_history = tx.keeps_rule(
      "each change adds one line to the history, which says who did what, and when",
      after.all_changed_moves(before, (_, was, now) => is_recorded(actor, was, now)),
    )
    proved require kept_history

    kept_notes = tx.keeps_rule(
      "a line that changes the note has its words, before and after",
      after.all_changed_moves(before, (_, was, now) => is_note_recorded(was, now)),
    )
    proved require kept_notes

    kept_labels = tx.keeps_rule(
      "only a sorting lead records that an approved move's labels were moved, and only once",
      after.all_changed_moves(
        before,
        (_, was, now) => are_labels_recorded_rightly(actor, was, now),
      ),
    )
    proved require kept_labels

    kept_label_order = tx.keeps_rule(
      "labels are recorded near the day, and after every earlier move's on either frame",
      after.all_changed_moves(
        before,
        (id, was, now) => are_labels_in_time(before, id, was, now, today),
      ),
    )
    proved require kept_label_order

    kept_room = tx.keeps_rule(
      "nobody confirms or approves a stretch that the frame has no room for",
      after.all_changed_moves(before, (_, was, now) => is_signed_with_room(before, was, now)),
    )
    proved require kept_room

    kept_quota = tx.keeps_rule(
      "no request's history, and nobody's work in a day, grows without limit",
      after.all_changed_moves(before, (_, was, now) => is_within_quota(before, actor, was, now)),
    )
    proved require kept_quota

    is_moved_as_signed = after.all_changed_moves(before, (id, was, now) => {
      was?.status == :approved or now.status != :approved or is_carried_out(before, after, id, now)
    })

    // This is proved below, since it needs the giver to have no address twice.
    tx.guard_rule("an approval moves the whole stretch as it was signed", is_moved_as_signed)

    kept_editions = tx.keeps_rule(
      "a round changes only by an approval, and only in the future",
      editions.all_changes(before.editions, (number, was, now) => {
        is_approved_edition(before, after, number, was else [], now else [], today)
      }),
    )
    proved require kept_editions

    kept_shelves = tx.keeps_rule(
      "only a sorting lead records a shelf, and a frame has from its first shelves to ten",
      shelf_records.all_changes(before.shelf_records, (number, was, now) => {
        is_next_shelf_record(actor, number, was else [], now else [])
      }),
    )
    proved require kept_shelves

    kept_empty = tx.keeps_rule(
      "only an empty shelf is taken off",
      shelf_records.all_changes(before.shelf_records, (number, _, now) => {
        not is_removal(now else [])
          or Round.all.all(it => it.number != number or before.is_bottom_shelf_empty(it, today))
      }),
    )
    proved require kept_empty

    kept_shelf_quota = tx.keeps_rule(
      "nobody's records of shelves in a day grow without limit",
      shelf_records.all_changes(before.shelf_records, (_, _, now) => {
        not is_removal(now else [])
          or before.recent_shelf_records(actor.id, actor.at) < quota.most_lines_in_a_day
      }),
    )
    proved require kept_shelf_quota

    // On any day, every address is on exactly one round, and no round is empty or overfills its
    // frame. This doesn't rest on the checks in `invariants`. Only tests skip proofs.
    if not tx.skips_proof {
      proved require if before.is_valid() { after.is_valid() }
      proved require if before.is_valid() { is_moved_as_signed }
    }
  }

  // These are checked after every change too, and on the rows that a new release starts with.
  fn invariants(before: State, after: State, edit checks: saved_state.Checks) {
    is_same = after.editions.all_changes(before.editions, (_, _, _) => false)
      and after.shelf_records.all_changes(before.shelf_records, (_, _, _) => false)
    is_covered = is_same or after.do_editions_cover_town()
    checks.guard_rule("every address is on exactly one round on any day", is_covered)
    do_fit = is_same or after.do_editions_fit()
    checks.guard_rule("every round has an address, and fits its frame", do_fit)

    // So a release only starts on rows that the proofs in `rules` can rest on.
    proof same_rows_stay_valid(before, after)
    proved require if checks.have_passed() and is_same { has_same_rows(before, after) }

    proved require if before.is_valid() and checks.have_passed() { after.is_valid() }
  }
}

pub fn State.carrier_id(self, round: Round) -> Text? { @carriers.get(round.number) }
