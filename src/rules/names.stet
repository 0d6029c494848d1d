// People's names, by which cash is handed over.
part of state

fn name_rules(before: State, after: State, edit tx: saved_state.Tx) {
  // Cleanings, tips and cash are saved under an id, so they'd all go with it to its new name.
  same_people = after.names.all_changes(before.names, (_, old_name, new_name) => {
    spelling.key_of(old_name else return true) == spelling.key_of(new_name else return true)
  })

  kept = tx.keeps_rule("one person's account never becomes another's", same_people)
  proved require kept

  // This isn't an invariant, since older rows may break it.
  names_differ = after.names.all_changes(before.names, (id, _, changed) => {
    after.is_name_free(id, changed else return true)
  })

  tx.guard_rule("nobody is given a name that reads like another's", names_differ)
}
