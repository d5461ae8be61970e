// The rules run after every change, whichever mutation, job or sign-up made it. If one is broken,
// nothing is saved. Each `proved require` also has `stet prove` show that no mutation breaks it.
part of state

pub State is saved_state.Stored {
  keeps_members = true
  keeps_jobs = true
  staff_role = Role.moderator.rank()  // The lowest rank for an export that takes `Staff`.

  fn rules(before: State, after: State, edit tx: Tx) {
    // A new table won't compile until it's listed here, as a reminder to give it a rule.
    State { names: _, threads: _, posts: _, log: _, requests: _, bookmarks } = after

    kept_names = tx.keeps_rule(
      "a member gives their own name once, and nobody else's",
      is_moderator(tx) or gives_own_name_once(before, after, tx),
    )
    proved require kept_names

    // This isn't proved, since a proof doesn't know what the sign-in library does to an account.
    tx.guard_rule("a name is fixed once its owner has joined", names_are_fixed(before, after, tx))

    kept_apart = tx.keeps_rule(
      "nobody is given a name that another account has",
      new_names_are_free(before, after, tx),
    )
    proved require kept_apart

    kept_order = tx.keeps_rule(
      "a post goes at the end, with its true author and time",
      posts_are_appended(before, after, tx),
    )
    proved require kept_order

    kept_pace =
      tx.keeps_rule("nobody posts while they have to wait", posts_are_in_turn(before, after, tx))
    proved require kept_pace

    kept_limit =
      tx.keeps_rule("nobody saves over 1,000 posts in a day", posts_are_within_limit(before, after))
    proved require kept_limit

    kept_places = tx.keeps_rule(
      "a post keeps its place, its author and its time",
      posts_stay_counted(before, after),
    )
    proved require kept_places

    kept_words = tx.keeps_rule(
      "a post is only withdrawn by its author or removed by a moderator, and never rewritten",
      posts_are_only_taken_down(before, after, tx),
    )
    proved require kept_words

    kept_visible =
      tx.keeps_rule("no new title, post or reason is blank", new_text_is_visible(before, after))
    proved require kept_visible

    kept_settings = tx.keeps_rule(
      "each change to a thread's settings is in its log",
      threads_follow_the_log(before, after),
    )
    proved require kept_settings

    kept_removals = tx.keeps_rule(
      "each removal of a post is in its thread's log",
      removals_are_logged(before, after),
    )
    proved require kept_removals

    kept_log = tx.keeps_rule(
      "only a moderator adds to the log, at its end, and nobody alters it",
      log_is_appended(before, after, tx),
    )
    proved require kept_log

    kept_truth =
      tx.keeps_rule("a log entry says just what happened to its thread", log_is_true(before, after))
    proved require kept_truth

    kept_wording =
      tx.keeps_rule("a name that's in a log never changes", logged_names_stay(before, after))
    proved require kept_wording

    are_own =
      bookmarks.all_changes(before.bookmarks, ((owner_id, _), _, _) => owner_id == tx.user_id)
    kept_bookmarks = tx.keeps_rule("nobody moves another's bookmark", are_own)
    proved require kept_bookmarks

    kept_senders = tx.keeps_rule(
      "a request begins open, from someone who may send it",
      requests_are_sent_fairly(before, after, tx),
    )
    proved require kept_senders

    kept_request_limit = tx.keeps_rule(
      "nobody makes over 20 requests in a day",
      requests_are_within_limit(before, after),
    )
    proved require kept_request_limit

    kept_closed = tx.keeps_rule(
      "a request closes just once, and is never rewritten",
      requests_close_once(before, after),
    )
    proved require kept_closed

    kept_states = tx.keeps_rule(
      "a request's state says what happened",
      request_states_are_true(before, after, tx),
    )
    proved require kept_states

    kept_reports =
      tx.keeps_rule("taking a post down closes its reports", takedowns_close_reports(before, after))
    proved require kept_reports

    kept_asks =
      tx.keeps_rule("an ask closes when its wait ends", open_asks_follow_waits(before, after, tx))
    proved require kept_asks
  }

  // These also run on all the rows that a new release starts with.
  fn invariants(before: State, after: State, edit checks: saved_state.Checks) {
    kept_numbers = checks.keeps_rule(
      "a thread's posts are numbered from 1, with no gaps",
      posts_are_numbered(before, after),
    )
    proved require kept_numbers

    kept_answers =
      checks.keeps_rule("a post answers only another that exists", answers_look_back(before, after))
    proved require kept_answers

    kept_times = checks.keeps_rule(
      "a thread has posts, and the time of its last one",
      threads_match_posts(before, after),
    )
    proved require kept_times

    // This walks every row, but only as a release starts, or while there are no threads.
    starts_valid = before.threads.size() > 0 or after.has_valid_rows()
    checks.guard_rule("the saved threads and posts agree", starts_valid)
    proved require if before.is_valid() and checks.have_passed() and starts_valid {
      after.is_valid()
    }
  }
}

fn is_moderator(tx: Tx) -> Bool { tx.role >= Role.moderator.rank() }

fn gives_own_name_once(before: State, after: State, tx: Tx) -> Bool {
  after.names.all_changes(before.names, (id, old_name, _) => id == tx.user_id and old_name is none)
}

// Inviting someone again can correct their name, and withdrawing the invitation removes it.
fn names_are_fixed(before: State, after: State, tx: Tx) -> Bool {
  after.names.all_changes(before.names, (id, old_name, new_name) => {
    if old_name is none { return true }
    if tx.members.get(id) is some(member) { member.invited } else { new_name is none }
  })
}

// Only ADMIN_EMAIL makes someone an admin in the change in which they give their own name.
fn new_names_are_free(before: State, after: State, tx: Tx) -> Bool {
  after.names.all_changes(before.names, (id, old_name, new_name) => {
    name = new_name else return true
    is_new_admin = old_name is none and id == tx.user_id and tx.role >= Role.admin.rank()
    if is_new_admin and name == names.admin { return true }
    names.key(name) != names.key(names.admin)
      and after.names.all_with_key(it => it.name_key, names.key(name)).keys().all(it => it == id)
  })
}

// Each new post is judged by the thread as it was, so this also stops one change from adding two.
fn posts_are_appended(before: State, after: State, tx: Tx) -> Bool {
  after.posts.all_changes(before.posts, ((thread_id, number), old_post, new_post) => {
    (none, some(post)) = (old_post, new_post) else return true
    number == before.post_count(thread_id) + 1
      and post.author_id == tx.user_id
      and post.at == tx.now
  })
}

fn posts_are_in_turn(before: State, after: State, tx: Tx) -> Bool {
  after.posts.all_changes(before.posts, ((thread_id, _), old_post, _) => {
    if old_post is not none { return true }
    thread = after.threads.get(thread_id) else return false
    thread.exempt_ids.has(tx.user_id)
      or pace.wait_for(before.last_ten(thread_id), tx.user_id, thread.share, tx.now) is none
  })
}

fn posts_are_within_limit(before: State, after: State) -> Bool {
  after.posts.all_changes(before.posts, (_, old_post, new_post) => {
    (none, some(post)) = (old_post, new_post) else return true
    after.posts.count_by(it => it.date, (post.author_id, time.date(post.at))) <= max_posts_a_day
  })
}

fn posts_stay_counted(before: State, after: State) -> Bool {
  after.posts.all_changes(before.posts, (_, old_post, new_post) => {
    was = old_post else return true
    new_post is some(post) and post.author_id == was.author_id and post.at == was.at
  })
}

// A post begins with words. It can lose them once, and nothing else about it ever changes.
fn posts_are_only_taken_down(before: State, after: State, tx: Tx) -> Bool {
  after.posts.all_changes(before.posts, (_, old_post, new_post) => {
    post = new_post else return false
    was = old_post else return post.content is :written(_)
    if was.content is not :written(_) { return false }
    (post == (Post { ..was, content: :withdrawn }) and was.author_id == tx.user_id)
      or (post == (Post { ..was, content: :removed }) and is_moderator(tx))
  })
}

// Older data has some that are, and their rows can still change in other ways.
fn new_text_is_visible(before: State, after: State) -> Bool {
  after.threads.all_new_values(before.threads, it => it.title, title => has_visible(title))
    and after.posts.all_new_values(
      before.posts,
      it => it.content,
      content => { content is not :written(body) or has_visible(body) },
    )
    and after.requests.all_new_values(
      before.requests,
      it => it.matter,
      matter => { matter is not :report(reason) or has_visible(reason) },
    )
}

// A thread begins with the usual settings, and is never removed.
fn threads_follow_the_log(before: State, after: State) -> Bool {
  after.threads.all_changes(before.threads, (id, old_thread, new_thread) => {
    thread = new_thread else return false
    was = old_thread
      else return thread.share == pace.usual_share
        and thread.exempt_ids.is_empty()
        and not thread.is_unlisted

    if thread == (Thread { ..was, last_post_at: thread.last_post_at }) { return true }
    key = (id, before.log.count_under(id) + 1)
    not before.log.has(key) and after.log.has(key)
  })
}

fn removals_are_logged(before: State, after: State) -> Bool {
  after.posts.all_changes(before.posts, ((thread_id, number), _, new_post) => {
    post = new_post else return true
    if post.content is not :removed { return true }
    entry = after.log.get((thread_id, before.log.count_under(thread_id) + 1)) else return false
    entry.decision == :remove_post(number, post.author_id)
  })
}

fn log_is_appended(before: State, after: State, tx: Tx) -> Bool {
  after.log.all_changes(before.log, ((thread_id, number), old_entry, new_entry) => {
    (none, some(entry)) = (old_entry, new_entry) else return false
    number == before.log.count_under(thread_id) + 1
      and is_moderator(tx)
      and entry.moderator_id == tx.user_id
      and entry.at == tx.now
  })
}

// An entry has only people's ids, so changing one of their names would change what it says.
fn logged_names_stay(before: State, after: State) -> Bool {
  after.names.all_changes(before.names, (id, old_name, new_name) => {
    old_name is none or new_name == old_name or not before.is_named_in_log(id)
  })
}

fn log_is_true(before: State, after: State) -> Bool {
  after.log.all_changes(before.log, ((thread_id, _), _, new_entry) => {
    entry = new_entry else return false
    if entry.decision is :remove_post(number, _) {
      return before.posts.get((thread_id, number))?.content is some(:written(_))
        and after.posts.get((thread_id, number))?.content is some(:removed)
        and after.threads.get(thread_id) == before.threads.get(thread_id)
    }

    was = before.threads.get(thread_id) else return false
    thread = after.threads.get(thread_id) else return false
    is_whole_difference(entry.decision, was, thread)
  })
}

// The mutations use `Thread.after`, so this mustn't, or a slip there would change the rule too.
fn is_whole_difference(decision: Decision, was: Thread, thread: Thread) -> Bool {
  match decision {
    :set_share(share) => share != was.share and thread == (Thread { ..was, share })
    :rename(title) => title != was.title and thread == (Thread { ..was, title })
    :set_unlisted(is_unlisted) =>
      is_unlisted != was.is_unlisted and thread == (Thread { ..was, is_unlisted })
    :exempt(id) => differ_by_exemption(was, thread, id)
    :end_exemption(id) => differ_by_exemption(thread, was, id)
    :remove_post(_, _) => false  // That changes a post, and not its thread's row.
  }
}

fn differ_by_exemption(without: Thread, having: Thread, id: Str) -> Bool {
  not without.exempt_ids.has(id)
    and having.exempt_ids.has(id)
    and without.exempt_ids.all(other => having.exempt_ids.has(other))
    and having.exempt_ids.all(other => other == id or without.exempt_ids.has(other))
    and having == (Thread { ..without, exempt_ids: having.exempt_ids })
}
