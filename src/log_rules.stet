// What every change has to follow where a thread's record, `State.log`, is concerned. rules.stet
// runs these.
part of state

fn keep_log_rules(before: State, after: State, edit tx: Tx) {
  kept_settings_logged = tx.keeps_rule(
    "each change to a thread's settings is in its log",
    threads_follow_the_log(before, after),
  )
  proved require kept_settings_logged

  kept_removals_logged = tx.keeps_rule(
    "each removal of a post is in its thread's log",
    removals_are_logged(before, after),
  )
  proved require kept_removals_logged

  kept_log_appended = tx.keeps_rule(
    "only a moderator adds to the log, at its end, and nobody alters it",
    log_is_appended(before, after, tx),
  )
  proved require kept_log_appended

  kept_log_true =
    tx.keeps_rule("a log entry says just what happened to its thread", log_is_true(before, after))
  proved require kept_log_true

  kept_logged_names =
    tx.keeps_rule("a name that's in a log never changes", logged_names_stay(before, after))
  proved require kept_logged_names
}

// A thread begins with the usual settings, and is never removed.
fn threads_follow_the_log(before: State, after: State) -> Bool {
  after.threads.all_changes(before.threads, (id, old_thread, new_thread) => {
    thread = new_thread else return false
    was = old_thread
      else return thread.share == pace.usual_share
        and thread.exempt_ids.is_empty()
        and not thread.is_unlisted

    if thread == (Thread { ..was, last_post_at: thread.last_post_at }) { return true }
    key = (id, before.log.count_under(id) + 1)
    not before.log.has(key) and after.log.has(key)
  })
}

fn removals_are_logged(before: State, after: State) -> Bool {
  after.posts.all_changes(before.posts, ((thread_id, number), _, new_post) => {
    post = new_post else return true
    if post.content is not :removed { return true }
    entry = after.log.get((thread_id, before.log.count_under(thread_id) + 1)) else return false
    entry.decision == :remove_post(number, post.author_id)
  })
}

fn log_is_appended(before: State, after: State, tx: Tx) -> Bool {
  after.log.all_changes(before.log, ((thread_id, number), old_entry, new_entry) => {
    (none, some(entry)) = (old_entry, new_entry) else return false
    number == before.log.count_under(thread_id) + 1
      and is_moderator(tx)
      and entry.moderator_id == tx.user_id
      and entry.at == tx.now
  })
}

// An entry has only people's ids, so changing one of their names would change what it says.
fn logged_names_stay(before: State, after: State) -> Bool {
  after.names.all_changes(before.names, (id, old_name, new_name) => {
    old_name is none or new_name == old_name or not before.is_named_in_log(id)
  })
}

fn log_is_true(before: State, after: State) -> Bool {
  after.log.all_changes(before.log, ((thread_id, _), _, new_entry) => {
    entry = new_entry else return false
    if entry.decision is :remove_post(number, _) {
      return before.posts.get((thread_id, number))?.content is some(:written(_))
        and after.posts.get((thread_id, number))?.content is some(:removed)
        and after.threads.get(thread_id) == before.threads.get(thread_id)
    }

    was = before.threads.get(thread_id) else return false
    thread = after.threads.get(thread_id) else return false
    is_whole_difference(entry.decision, was, thread)
  })
}

// The mutations use `Thread.after`, so this mustn't, or a slip there would change the rule too.
fn is_whole_difference(decision: Decision, was: Thread, thread: Thread) -> Bool {
  match decision {
    :set_share(share) => share != was.share and thread == (Thread { ..was, share })
    :rename(title) => title != was.title and thread == (Thread { ..was, title })
    :set_unlisted(is_unlisted) =>
      is_unlisted != was.is_unlisted and thread == (Thread { ..was, is_unlisted })
    :exempt(id) => differ_by_exemption(was, thread, id)
    :end_exemption(id) => differ_by_exemption(thread, was, id)
    :remove_post(_, _) => false  // That changes a post, and not its thread's row.
  }
}

fn differ_by_exemption(without: Thread, having: Thread, id: Str) -> Bool {
  not without.exempt_ids.has(id)
    and having.exempt_ids.has(id)
    and without.exempt_ids.all(other => having.exempt_ids.has(other))
    and having.exempt_ids.all(other => other == id or without.exempt_ids.has(other))
    and having == (Thread { ..without, exempt_ids: having.exempt_ids })
}
