// What the server saves, and the rules that it follows. Rows are held in memory, and each change is
// synced to a log on disk before the reply is sent.
part approvals
part coverage
part rules
part rules/asking
part rules/history
part rules/labels
part rules/people
part rules/shelves
part rules/signing
part rules/walks
part saved_moves
part saved_rounds
part schedule
part shelf_days
part shelf_proofs
part shelf_records

import time { Date }
import server/members
import server/private_rows { Private }
import server/saved_state
import server/store
import ../share/frame
import ../share/handover { Walks }
import ../share/proposal { Proposal }
import ../share/roles { Role }
import ../share/round { Round }
import ../share/town { Address, Stretch }
import ../share/walk { Walk }
import ../share/writing
import ./calendar
import ./edition { Edition }
import ./move { Deed, Move, Signature }
import ./quota

// A form shows the message that follows each `where`.
pub type UserName = Text
  where not it.is_blank() and it.char_count() <= 100, "Enter a name of up to 100 characters."

// Everyone in the office may see all of this but `moves`, which they read through access.stet.
pub type State {
  // By user id. Show these to others, and not email addresses.
  pub names: store.Table<Text, UserName> = store.Table(),
  pub carriers: store.Table<Int, Text> = store.Table(),  // user ids, by the round's number
  pub editions: store.Table<Int, List<Edition>> = store.Table(),  // likewise, and oldest first
  pub shelf_records: store.Table<Int, List<ShelfRecord>> = store.Table(),  // likewise
  pub moves: store.Table<Text, Private<Move>> = store.Table(),  // by id
}

pub State is store.Tables { shelf_records as "fittings" }

pub const database = saved_state.Database<State>.new()

// Users sign in with an email address that they've shown is theirs. Their session is in a cookie.
pub const store_options: saved_state.Options = saved_state.Options {
  members: members.Options {
    token_transport: :cookie,
    names: :confirmed_emails,
    // So that an admin who leaves can be removed by another.
    top_role: Role.admin.rank(),
  },
}

pub State is saved_state.Stored {
  keeps_members = true
  keeps_jobs = true
  staff_role = Role.supervisor.rank()  // The lowest rank for an export that takes `Staff`.

  // This runs after every change, whichever mutation or job made it. If a rule is broken, nothing
  // is saved. Each group of rules has a file in rules/, where a `proved require` has the prover
  // show that no mutation can break its rule.
  fn rules(before: State, after: State, edit tx: saved_state.Tx) {
    // A new table won't compile until it's listed here, as a reminder to give it rules.
    State { names: _, carriers: _, editions: _, shelf_records: _, moves: _ } = after
    actor = Actor { id: tx.user_id, rank: tx.role, at: tx.now }
    today = calendar.today(tx.now)

    guard_people(before, after, edit tx)
    guard_asking(before, after, edit tx, actor, today)
    guard_signing(before, after, edit tx, actor)
    guard_history(before, after, edit tx, actor)
    guard_labels(before, after, edit tx, actor, today)
    guard_walks(before, after, edit tx, today)
    guard_shelves(before, after, edit tx, actor, today)

    // On any day, every address is on exactly one round, and no round is empty or overfills its
    // frame. This doesn't rest on the checks in `invariants`. Only tests skip proofs.
    if not tx.skips_proof {
      proved require if before.is_valid() { after.is_valid() }
    }
  }

  // These are checked after every change too, and on the rows that a new release starts with.
  fn invariants(before: State, after: State, edit checks: saved_state.Checks) {
    is_same = after.editions.all_changes(before.editions, (_, _, _) => false)
      and after.shelf_records.all_changes(before.shelf_records, (_, _, _) => false)
    is_covered = is_same or after.do_editions_cover_town()
    checks.guard_rule("every address is on exactly one round on any day", is_covered)
    do_fit = is_same or after.do_editions_fit()
    checks.guard_rule("every round has an address, and fits its frame", do_fit)

    // So a release only starts on rows that the proofs in `rules` can rest on.
    proof same_rows_stay_valid(before, after)
    proved require if checks.have_passed() and is_same { has_same_rows(before, after) }

    proved require if before.is_valid() and checks.have_passed() { after.is_valid() }
  }
}

pub fn State.carrier_id(self, round: Round) -> Text? { @carriers.get(round.number) }
