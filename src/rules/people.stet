// The rules about people's names, and who walks each round.
part of state

fn guard_people(before: State, after: State, edit tx: saved_state.Tx) {
  State { names, carriers, .. } = after
  is_staff = tx.role >= Role.supervisor.rank()

  only_own_name = names.all_changes(before.names, (member_id, _, _) => member_id == tx.user_id)
  tx.guard_rule("only staff can set someone else's name", is_staff or only_own_name)

  can_read_names = names.all_changes(
    before.names,
    (_, _, now) => now is not some(name) or writing.is_readable(name),
  )
  tx.guard_rule("a new name has something to read", can_read_names)

  same_carriers = carriers.all_changes(before.carriers, (_, _, _) => false)
  kept_carriers = tx.keeps_rule("only staff say who walks a round", is_staff or same_carriers)
  proved require kept_carriers
}
