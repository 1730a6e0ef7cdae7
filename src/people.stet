// What staff do to other people's accounts. A supervisor manages only those of carriers who aren't
// disabled. An admin manages any, even another admin's. Nobody can change their own, so an admin is
// always left.
//
// Nothing here sets a password or an address, since whoever can do that can sign in as anyone, and
// read what's private to them. People choose their own passwords, by a link that's mailed to them.
import calls
import fields
import server/backend { After, Staff, Tx }
import server/members
import server/password_reset
import ../share/roles { Role }
import ../share/round { Round }
import ./account { UserName }
import ./account_mail
import ./state { database, State }

// If the role went to whoever joined first, a stranger could take over a new server. If no admin
// can sign in, a new ADMIN_EMAIL adds another, who can then disable the old ones.
pub fn add_first_admin() {
  members.add_admin_from_env_with(
    "ADMIN_EMAIL",
    "ADMIN_PASSWORD",
    database,
    Role.admin.rank(),
    (draft, admin) => { draft.state.names.insert(admin.id, "Admin") },
  )
}

pub data Person {
  key id: Text,
  name: Text,
  email: Text,
  role: Role,
  is_invited: Bool,
  is_disabled: Bool,
  may_change: Bool,
}

pub Person is fields.Fields

export query list(staff: Staff) -> List<Person> {
  database.members().list().items.map(member => Person {
    id: member.id,
    name: account.name_of(database.state(), member.id),
    email: member.name,
    role: roles.with_rank(member.role),
    is_invited: member.invited,
    is_disabled: member.disabled,
    may_change: manages(staff, member) and member.id != staff.id,
  })
}

// A supervisor can't even withdraw a disabled carrier's invitation. That would free the address,
// and inviting it again would let them back in.
fn manages(staff: Staff, member: members.Member) -> Bool {
  staff.role >= Role.admin.rank() or (member.role == Role.carrier.rank() and not member.disabled)
}

fn check_manages(staff: Staff, tx: Tx, id: Str) {
  if tx.members.get(id) is some(member) and not manages(staff, member) {
    fail calls.forbidden("Only an admin can change this account.")
  }
}

// Adds a member, and mails them a link. Until they've used it, inviting them again sends a new one.
// Checking the mail settings needs a port, which a transaction can't use. So this returns `After`,
// and Invitation's `save` is the transaction.
export mutation invite(_: Staff, name: UserName, email: Text, role: Role) -> After<Invitation, ()> {
  account_mail.check_can_send()
  After(Invitation { name, email, role })
}

data Invitation { name: UserName, email: Text, role: Role }

Invitation is backend.Change {
  fn save(self, staff: Staff, edit db: State, edit tx: Tx) {
    if @role is not :carrier { roles.check_is_admin(staff.role) }
    member = password_reset.invite(edit tx, @email, members.as_staff(staff), database)
    db.names.put(member.id, @name)

    // Someone new starts as a carrier, and someone who is invited again still has their job.
    if member.role != @role.rank() { give_job(staff, edit db, edit tx, member.id, @role) }
  }
}

// Removes someone who hasn't accepted, which ends their link and frees their address.
export mutation withdraw(staff: Staff, edit db: State, edit tx: Tx, id: Text) {
  claim before members.withdraw_invitation(_, withdrawn, _, _) {
    staff.role >= Role.admin.rank() or is_enabled_carrier(old tx, withdrawn)
  }

  check_manages(staff, tx, id)
  members.withdraw_invitation(edit tx, id, members.as_staff(staff), database)
  db.names.remove(id)
  release_rounds(edit db, id)
}

export mutation set_role(staff: Staff, edit db: State, edit tx: Tx, id: Text, role: Role) {
  give_job(staff, edit db, edit tx, id, role)
}

pub fn give_job(staff: Staff, edit db: State, edit tx: Tx, id: Str, role: Role) {
  claim before members.set_role() { staff.role >= Role.admin.rank() }

  roles.check_is_admin(staff.role)
  members.set_role(edit tx, id, role.rank(), members.as_staff(staff), database)
  if role is not :carrier { release_rounds(edit db, id) }
}

// For someone who has left. They're signed out and can't sign in, and their rows stay.
export mutation set_disabled(
  staff: Staff,
  edit db: State,
  edit tx: Tx,
  id: Text,
  is_disabled: Bool,
) {
  claim before members.enable() { staff.role >= Role.admin.rank() }
  claim before members.disable(_, disabled, _, _) {
    staff.role >= Role.admin.rank() or is_enabled_carrier(old tx, disabled)
  }

  if is_disabled {
    check_manages(staff, tx, id)
    members.disable(edit tx, id, members.as_staff(staff), database)
    release_rounds(edit db, id)
  } else {
    roles.check_is_admin(staff.role)
    members.enable(edit tx, id, members.as_staff(staff), database)
  }
}

// This is also true of an id that's nobody's, which the library refuses.
spec fn is_enabled_carrier(tx: Tx, id: Str) -> Bool {
  if tx.members.get(id) is some(member) {
    member.role == Role.carrier.rank() and not member.disabled
  }
}

fn release_rounds(edit db: State, id: Str) {
  for round in Round.all {
    if db.carrier_id(round) == id { db.carriers.remove(round.number) }
  }
}
