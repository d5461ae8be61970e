// The rules run after every change, whichever mutation, job or sign-up made it. If one is broken,
// nothing is saved. Each `proved require` also has `stet prove` show that no mutation breaks it.
//
// Most are in name_rules.stet, post_rules.stet, log_rules.stet and request_rules.stet. Where a rule
// seems to copy a mutation's check, that's on purpose, so that one slip can't change both.
part of state

pub State is saved_state.Stored {
  keeps_members = true
  keeps_jobs = true
  staff_role = Role.moderator.rank()  // The lowest rank for an export that takes `Staff`.

  fn rules(before: State, after: State, edit tx: Tx) {
    // A new table won't compile until it's listed here, as a reminder to give it a rule.
    State { names: _, threads: _, posts: _, log: _, requests: _, bookmarks } = after

    // These helpers' rules are only proved for each mutation because this function has a
    // `proved require` of its own, so don't move the last one out.
    keep_name_rules(before, after, edit tx)
    keep_post_rules(before, after, edit tx)

    kept_text_visible =
      tx.keeps_rule("no new title, post or reason is blank", new_text_is_visible(before, after))
    proved require kept_text_visible

    keep_log_rules(before, after, edit tx)

    are_own =
      bookmarks.all_changes(before.bookmarks, ((owner_id, _), _, _) => owner_id == tx.user_id)
    kept_own_bookmarks = tx.keeps_rule("nobody moves another's bookmark", are_own)
    proved require kept_own_bookmarks

    keep_request_rules(before, after, edit tx)
  }

  // These also run on all the rows that a new release starts with.
  fn invariants(before: State, after: State, edit checks: saved_state.Checks) {
    kept_numbers = checks.keeps_rule(
      "a thread's posts are numbered from 1, with no gaps",
      posts_are_numbered(before, after),
    )
    proved require kept_numbers

    kept_answers =
      checks.keeps_rule("a post answers only another that exists", answers_look_back(before, after))
    proved require kept_answers

    kept_times = checks.keeps_rule(
      "a thread has posts, and the time of its last one",
      threads_match_posts(before, after),
    )
    proved require kept_times

    // This walks every row, but only as a release starts, or while there are no threads.
    starts_valid = before.threads.size() > 0 or after.has_valid_rows()
    checks.guard_rule("the saved threads and posts agree", starts_valid)
    proved require if before.is_valid() and checks.have_passed() and starts_valid {
      after.is_valid()
    }
  }
}

fn is_moderator(tx: Tx) -> Bool { tx.role >= Role.moderator.rank() }

// Older data has titles, posts and reasons that are blank, and their rows can still change in other
// ways. So this looks only at the text that a change writes.
fn new_text_is_visible(before: State, after: State) -> Bool {
  after.threads.all_new_values(before.threads, it => it.title, title => has_visible(title))
    and after.posts.all_new_values(
      before.posts,
      it => it.content,
      content => { content is not :written(body) or has_visible(body) },
    )
    and after.requests.all_new_values(
      before.requests,
      it => it.matter,
      matter => { matter is not :report(reason) or has_visible(reason) },
    )
}
