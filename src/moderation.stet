// What moderators decide about a thread, and the record of it that every member can read, which the
// code calls its log. The rules hold the record to what was done, and the claims here hold that to
// what was asked for.
import calls { Edit }
import server/backend { Staff, Tx, User }
import ../share/pace { Share }
import ./access
import ./account
import ./requests
import ./state { Decision, LogEntry, State, Thread, Title, shown_title }

export mutation set_share(
  staff: Staff,
  edit db: State,
  edit tx: Tx,
  thread_id: Text,
  change: Edit<Share>,
) -> Share {
  claim succeeds
    == ((old db).threads.row(thread_id) is some(was) and change.over(was.share) succeeds)
  claim if succeeds and (old db).threads.row(thread_id) is some(was) {
    result == change.over(was.share) and db.threads.row(thread_id)?.share == result
  }

  thread = access.thread_to_moderate(db, staff, thread_id)
  share = change.over(thread.share)
  if share != thread.share { decide(edit db, tx, thread_id, thread, :set_share(share)) }
  share
}

export mutation rename(
  staff: Staff,
  edit db: State,
  edit tx: Tx,
  thread_id: Text,
  change: Edit<Title>,
) -> Title {
  claim succeeds
    == ((old db).threads.row(thread_id) is some(was)
      and change.over(shown_title(was.title)) succeeds)
  claim if succeeds and (old db).threads.row(thread_id) is some(was) {
    result == change.over(shown_title(was.title))
      and db.threads.row(thread_id)?.title
        == if result == shown_title(was.title) { was.title } else { result }
  }

  thread = access.thread_to_moderate(db, staff, thread_id)
  shown = shown_title(thread.title)
  title = change.over(shown)
  if title != shown { decide(edit db, tx, thread_id, thread, :rename(title)) }
  title
}

export mutation exempt(
  staff: Staff,
  edit db: State,
  edit tx: Tx,
  thread_id: Text,
  member_id: Text,
) {
  claim succeeds == ((old db).threads.has(thread_id) and (old db).names.has(member_id))
  claim if succeeds {
    db.threads.row(thread_id) is some(saved) and saved.exempt_ids.has(member_id)
  }

  thread = access.thread_to_moderate(db, staff, thread_id)
  if not db.names.has(member_id) { fail calls.not_found("There's no such member.") }
  if thread.exempt_ids.has(member_id) { return }
  decide(edit db, tx, thread_id, thread, :exempt(member_id))
}

export mutation end_exemption(
  staff: Staff,
  edit db: State,
  edit tx: Tx,
  thread_id: Text,
  member_id: Text,
) {
  claim succeeds == (old db).threads.has(thread_id)
  claim if succeeds {
    db.threads.row(thread_id) is some(saved) and not saved.exempt_ids.has(member_id)
  }

  thread = access.thread_to_moderate(db, staff, thread_id)
  if not thread.exempt_ids.has(member_id) { return }
  decide(edit db, tx, thread_id, thread, :end_exemption(member_id))
}

export mutation set_unlisted(
  staff: Staff,
  edit db: State,
  edit tx: Tx,
  thread_id: Text,
  is_unlisted: Bool,
) {
  claim succeeds == (old db).threads.has(thread_id)
  claim if succeeds { db.threads.row(thread_id)?.is_unlisted == is_unlisted }

  thread = access.thread_to_moderate(db, staff, thread_id)
  if thread.is_unlisted == is_unlisted { return }
  decide(edit db, tx, thread_id, thread, :set_unlisted(is_unlisted))
}

fn decide(edit db: State, tx: Tx, thread_id: Str, thread: Thread, decision: Decision) {
  changed = thread.after(decision)
  db.threads.put(thread_id, changed)
  record(edit db, tx, thread_id, decision)
  requests.review_asks(edit db, thread_id, changed, tx.now, :room_given)
}

pub fn record(edit db: State, tx: Tx, thread_id: Str, decision: Decision) {
  entry = LogEntry { moderator_id: tx.user_id, at: tx.now, decision }
  db.log.insert((thread_id, db.log.count_under(thread_id) + 1), entry)
}

pub data ShownEntry { key number: Int, sentence: Text, at: Moment }

// Gives the newest entry first.
export query log(user: User, db: State, thread_id: Text) -> List<ShownEntry> {
  access.log(db, user, thread_id).map((((_, number), entry)) => ShownEntry {
    number,
    sentence: "{account.name_of(db, entry.moderator_id)} {describe(db, entry.decision)}.",
    at: entry.at,
  })
}

fn describe(db: State, decision: Decision) -> Text {
  match decision {
    :set_share(share) => "set the share to {share} of 10"
    :exempt(id) => "exempted {account.name_of(db, id)} to answer questions"
    :end_exemption(id) => "ended the exemption for {account.name_of(db, id)}"
    :rename(title) => "renamed the thread “{shown_title(title)}”"
    :remove_post(number, author_id) => "removed post {number} by {account.name_of(db, author_id)}"
    :set_unlisted(true) => "unlisted the thread"
    :set_unlisted(false) => "listed the thread again"
  }
}
