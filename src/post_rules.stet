// What every change has to follow where posts are concerned. rules.stet runs these.
part of state

fn keep_post_rules(before: State, after: State, edit tx: Tx) {
  kept_posts_appended = tx.keeps_rule(
    "a post goes at the end, with its true author and time",
    posts_are_appended(before, after, tx),
  )
  proved require kept_posts_appended

  kept_posts_in_turn =
    tx.keeps_rule("nobody posts while they have to wait", posts_are_in_turn(before, after, tx))
  proved require kept_posts_in_turn

  kept_post_limit =
    tx.keeps_rule("nobody saves over 1,000 posts in a day", posts_are_within_limit(before, after))
  proved require kept_post_limit

  kept_posts_counted = tx.keeps_rule(
    "a post keeps its place, its author and its time",
    posts_stay_counted(before, after),
  )
  proved require kept_posts_counted

  kept_posts_unrewritten = tx.keeps_rule(
    "a post is only withdrawn by its author or removed by a moderator, and never rewritten",
    posts_are_only_taken_down(before, after, tx),
  )
  proved require kept_posts_unrewritten
}

// Each new post is judged by the thread as it was, so this also stops one change from adding two.
fn posts_are_appended(before: State, after: State, tx: Tx) -> Bool {
  after.posts.all_changes(before.posts, ((thread_id, number), old_post, new_post) => {
    (none, some(post)) = (old_post, new_post) else return true
    number == before.post_count(thread_id) + 1
      and post.author_id == tx.user_id
      and post.at == tx.now
  })
}

// This is the rule's own version of `access.check_turn`.
fn posts_are_in_turn(before: State, after: State, tx: Tx) -> Bool {
  after.posts.all_changes(before.posts, ((thread_id, _), old_post, _) => {
    if old_post is not none { return true }
    thread = after.threads.get(thread_id) else return false
    thread.exempt_ids.has(tx.user_id)
      or pace.wait_for(before.last_ten(thread_id), tx.user_id, thread.share, tx.now) is none
  })
}

fn posts_are_within_limit(before: State, after: State) -> Bool {
  after.posts.all_changes(before.posts, (_, old_post, new_post) => {
    (none, some(post)) = (old_post, new_post) else return true
    after.posts.count_by(it => it.date, (post.author_id, time.date(post.at))) <= max_posts_a_day
  })
}

fn posts_stay_counted(before: State, after: State) -> Bool {
  after.posts.all_changes(before.posts, (_, old_post, new_post) => {
    was = old_post else return true
    new_post is some(post) and post.author_id == was.author_id and post.at == was.at
  })
}

// A post begins with words. It can lose them once, and nothing else about it ever changes.
fn posts_are_only_taken_down(before: State, after: State, tx: Tx) -> Bool {
  after.posts.all_changes(before.posts, (_, old_post, new_post) => {
    post = new_post else return false
    was = old_post else return post.content is :written(_)
    if was.content is not :written(_) { return false }
    (post == (Post { ..was, content: :withdrawn }) and was.author_id == tx.user_id)
      or (post == (Post { ..was, content: :removed }) and is_moderator(tx))
  })
}
