// Loading the sample staff. They share a password that the admin chooses, so this is for trying the
// app, and is refused once the office has given out a round.
import calls
import server/backend { After, Password, Staff, Tx }
import server/members
import ../share/roles
import ./people
import ./sample_staff { sample_staff }
import ./state { database, State }

export mutation load(staff: Staff, password: Password) -> After<SampleLoad, ()> {
  roles.check_is_admin(staff.role)
  After(SampleLoad { password: backend.hash_password(password, database) })
}

data SampleLoad { password: members.PasswordHash }

SampleLoad is backend.Change {
  fn save(self, staff: Staff, edit db: State, edit tx: Tx) {
    if db.carriers.size() > 0 or sample_staff.any(it => tx.members.by_name(it.email) is not none) {
      fail calls.invalid("This office already has its staff.")
    }

    for person in sample_staff {
      id = members.add_account(edit tx, person.email, @password, database).id
      members.confirm_address(edit tx, id, person.email, members.as_staff(staff), database)
      people.give_job(staff, edit db, edit tx, id, person.role)
      db.names.put(id, person.name)
      if person.round is some(round) { db.carriers.put(round.number, id) }
    }
  }
}
