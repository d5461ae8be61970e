// The rules run after every change, whichever mutation, job or sign-up made it. If one is broken,
// nothing is saved. Each `proved require` also has `stet prove` show that no mutation breaks it.
part of state

pub State is saved_state.Stored {
  keeps_members = true
  keeps_jobs = true
  staff_role = Role.moderator.rank()  // The lowest rank for an export that takes `Staff`.

  fn rules(before: State, after: State, edit tx: saved_state.Tx) {
    // A new table won't compile until it's listed here.
    State { names, threads, posts } = after
    is_moderator = tx.role >= Role.moderator.rank()

    only_own_name = names.all_changes(before.names, (member_id, _, _) => member_id == tx.user_id)
    tx.guard_rule("only moderators can set someone else's name", only_own_name or is_moderator)

    // Each new post is judged by the thread as it was, so this also stops one change from adding
    // two.
    is_appended = posts.all_changes(before.posts, ((thread_id, number), old_post, new_post) => {
      (none, some(post)) = (old_post, new_post) else return true
      number == before.post_count(thread_id) + 1
        and post.author_id == tx.user_id
        and post.at == tx.now
    })

    kept_order = tx.keeps_rule("a post goes at the end, with its true author and time", is_appended)
    proved require kept_order

    is_in_turn = posts.all_changes(before.posts, ((thread_id, _), old_post, _) => {
      if old_post is not none { return true }
      thread = threads.get(thread_id) else return false
      thread.exempt_ids.has(tx.user_id)
        or pace.wait_for(before.last_ten(thread_id), tx.user_id, thread.share, tx.now) is none
    })

    kept_pace = tx.keeps_rule("nobody posts while they have to wait", is_in_turn)
    proved require kept_pace

    stays_counted = posts.all_changes(before.posts, (_, old_post, new_post) => {
      was = old_post else return true
      new_post is some(post) and post.author_id == was.author_id and post.at == was.at
    })

    kept_places = tx.keeps_rule("a post keeps its place, its author and its time", stays_counted)
    proved require kept_places

    is_only_taken_down = posts.all_changes(before.posts, (_, old_post, new_post) => {
      (some(was), some(post)) = (old_post, new_post) else return true
      match post.content {
        :written(_) => post == was
        :withdrawn => was.author_id == tx.user_id
        :removed => is_moderator
      }
    })

    kept_words = tx.keeps_rule(
      "a post is only withdrawn by its author or removed by a moderator, and never rewritten",
      is_only_taken_down,
    )
    proved require kept_words
  }
}
