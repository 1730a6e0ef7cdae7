// What the server saves, and the rules that it follows. Rows are held in memory, and each change is
// synced to a log on disk before the reply is sent.
import time { Date }
import server/members
import server/saved_state
import server/store
import ../share/frame
import ../share/round { Round }
import ../share/walk { Walk }
import ./edition { Edition }
import ./roles { Role }

// A form shows the message that follows each `where`.
pub type UserName = Text
  where not it.is_blank() and it.char_count() <= 100, "Enter a name of up to 100 characters."

pub type State {
  // By user id. Show these to others, and not email addresses.
  pub names: store.Table<Text, UserName> = store.Table(),
  pub carriers: store.Table<Int, Text> = store.Table(),           // user ids, by the round's number
  pub editions: store.Table<Int, List<Edition>> = store.Table(),  // likewise, and oldest first
}

pub State is store.Tables

pub const database = saved_state.Database<State>.new()

// Users sign in with an email address that they've shown is theirs. Their session is in a cookie.
pub const store_options: saved_state.Options = saved_state.Options {
  members: members.Options {
    token_transport: :cookie,
    names: :confirmed_emails,
    // So that an admin who leaves can be removed by another.
    top_role: Role.admin.rank(),
  },
}

pub State is saved_state.Stored {
  keeps_members = true
  keeps_jobs = true
  staff_role = Role.supervisor.rank()  // The lowest rank for an export that takes `Staff`.

  // This runs after every change, whichever mutation or job made it. If a rule is broken, nothing
  // is saved. Each `proved require` has the prover show that no mutation can break its rule.
  fn rules(before: State, after: State, edit tx: saved_state.Tx) {
    State { names, carriers, editions: _ } = after
    is_staff = tx.role >= Role.supervisor.rank()

    only_own_name = names.all_changes(before.names, (member_id, _, _) => member_id == tx.user_id)
    tx.guard_rule("only staff can set someone else's name", is_staff or only_own_name)

    same_carriers = carriers.all_changes(before.carriers, (_, _, _) => false)
    kept_carriers = tx.keeps_rule("only staff say who walks a round", is_staff or same_carriers)
    proved require kept_carriers
  }

  // These are checked after every change too, and on the rows that a new release starts with.
  fn invariants(before: State, after: State, edit checks: saved_state.Checks) {
    is_same = after.editions.all_changes(before.editions, (_, _, _) => false)
    checks.guard_rule(
      "every address is on exactly one round on any day",
      is_same or after.is_town_always_covered(),
    )
    checks.guard_rule("every round fits its frame", is_same or after.do_rounds_always_fit())
  }
}

pub fn State.carrier_id(self, round: Round) -> Text? { @carriers.get(round.number) }

pub fn State.editions_of(self, round: Round) -> List<Edition> {
  @editions.get(round.number) else []
}

pub fn State.walk_on(self, round: Round, day: Date) -> Walk {
  edition.walk_on(round, @editions_of(round), day)
}

// The rounds only change on a day when an edition starts, so those are the days to check.
fn State.is_town_always_covered(self) -> Bool {
  days = Round.all.flat_map(round => @editions_of(round).map(it => it.starts_on))
  days.all(day => edition.has_each_address_once(Round.all.map(round => @walk_on(round, day))))
}

fn State.do_rounds_always_fit(self) -> Bool {
  Round.all.all(round => @editions_of(round).all(it => it.walk.size <= frame.capacity(round)))
}
