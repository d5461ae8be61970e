// What every change has to follow where names are concerned. rules.stet runs these.
part of state

fn keep_name_rules(before: State, after: State, edit tx: Tx) {
  kept_own_name_once = tx.keeps_rule(
    "a member gives their own name once, and nobody else's",
    is_moderator(tx) or gives_own_name_once(before, after, tx),
  )
  proved require kept_own_name_once

  // This isn't proved, since a proof doesn't know what the sign-in library does to an account.
  tx.guard_rule("a name is fixed once its owner has joined", names_are_fixed(before, after, tx))

  kept_names_distinct = tx.keeps_rule(
    "nobody is given a name that another account has",
    new_names_are_free(before, after, tx),
  )
  proved require kept_names_distinct
}

fn gives_own_name_once(before: State, after: State, tx: Tx) -> Bool {
  after.names.all_changes(before.names, (id, old_name, _) => id == tx.user_id and old_name is none)
}

// Inviting someone again can correct their name, and withdrawing the invitation removes it.
fn names_are_fixed(before: State, after: State, tx: Tx) -> Bool {
  after.names.all_changes(before.names, (id, old_name, new_name) => {
    if old_name is none { return true }
    if tx.members.get(id) is some(member) { member.invited } else { new_name is none }
  })
}

// This is the rule's own version of `account.check_name_is_free`. Only ADMIN_EMAIL makes someone an
// admin in the change in which they give their own name.
fn new_names_are_free(before: State, after: State, tx: Tx) -> Bool {
  after.names.all_changes(before.names, (id, old_name, new_name) => {
    name = new_name else return true
    is_new_admin = old_name is none and id == tx.user_id and tx.role >= Role.admin.rank()
    if is_new_admin and name == names.admin { return true }
    names.key(name) != names.key(names.admin)
      and after.names.all_with_key(it => it.name_key, names.key(name)).keys().all(it => it == id)
  })
}
