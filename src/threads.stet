// Starting threads, and listing them.
import text_search
import server/backend { Now, Tx, User }
import ./access
import ./account
import ./posts
import ./room { Place, Standing }
import ./state { Body, State, Thread, Title, shown_title }

pub type Filter = latest | unread | mine | unlisted

pub data ListedThread {
  key id: Text,
  title: Title,
  post_count: Int,
  last_read: Int,
  last_author: Text,
  last_post_at: Moment,
  places: List<Place>,
  standing: Standing,
}

// The screen's filter and search can be ahead of the list that it has, so a list brings its own
// reason for being empty.
pub type WhyEmpty =
  | no_older
  | no_match
  | no_threads
  | all_unlisted
  | all_read
  | none_mine
  | none_unlisted

// `next` is what to pass as `before` for the following page, if there is one.
pub data ThreadPage { threads: List<ListedThread>, next: Text?, why_empty: WhyEmpty? }

const threads_per_page = 20

// No title is longer than this, so the rest of a search would only make work.
const max_search_bytes = 480

export query list(
  user: User,
  db: State,
  now: Now,
  filter: Filter,
  search: Text,
  before: Text,
) -> ThreadPage {
  folded = text_search.fold(search.first_bytes(max_search_bytes))
  words = folded.words().list()
  page = access.threads(db, user).page<ListedThread>(before, threads_per_page, (id, thread) => {
    if not is_in(filter, db, user, id, thread) or not has_words(shown_title(thread.title), words) {
      return none
    }

    some(listed(db, user, now, id, thread))
  })

  why_empty = if page.items.is_empty() {
    some(reason_for_none(filter, before == "", not words.is_empty(), db.threads.size() > 0))
  } else {
    none
  }

  ThreadPage { threads: page.items, next: page.next, why_empty }
}

table reason_for_none(
  filter: Filter,
  is_first_page: Bool,
  is_search: Bool,
  has_threads: Bool,
) -> WhyEmpty {
  _         | false | _     | _     => :no_older
  _         | true  | true  | _     => :no_match
  :latest   | true  | false | false => :no_threads
  :latest   | true  | false | true  => :all_unlisted
  :unread   | true  | false | _     => :all_read
  :mine     | true  | false | _     => :none_mine
  :unlisted | true  | false | _     => :none_unlisted
}

fn is_in(filter: Filter, db: State, user: User, thread_id: Str, thread: Thread) -> Bool {
  if thread.is_unlisted != (filter is :unlisted) { return false }
  match filter {
    :latest | :unlisted => true
    :unread => access.last_read(db, user, thread_id) < db.post_count(thread_id)
    :mine => db.posts.count_by(it => it.author, (user.id, thread_id)) > 0
  }
}

fn has_words(title: Str, folded_words: [Str]) -> Bool {
  folded = text_search.fold(title)
  folded_words.all(word => folded.contains(word))
}

fn listed(db: State, user: User, now: Moment, id: Str, thread: Thread) -> ListedThread {
  // One thread that failed here would take the whole list with it.
  claim if db.is_valid() and db.threads.has(id) { succeeds }
  claim if succeeds and db.last_ten(id) returns counted {
    result.standing == room.standing(thread, counted, user.id, now)
      and room.are_last_ten(result.places, counted)
  }

  post_count = db.post_count(id)
  ListedThread {
    id,
    title: shown_title(thread.title),
    post_count,
    last_read: access.last_read(db, user, id),
    last_author: account.name_of(db, access.post(db, user, id, post_count).author_id),
    last_post_at: thread.last_post_at,
    places: room.places(db, user, id),
    standing: room.standing(thread, db.last_ten(id), user.id, now),
  }
}

pub data Heading {
  title: Title,
  starter: Text,
  started_at: Moment,
  post_count: Int,
  is_unlisted: Bool,
}

export query heading(user: User, db: State, id: Text) -> Heading {
  claim if db.is_valid() { succeeds == db.threads.has(id) }

  proof state.no_number_is_skipped(db, id)
  Thread { title, is_unlisted, .. } = access.thread(db, user, id)
  opening = access.post(db, user, id, 1)
  starter = account.name_of(db, opening.author_id)
  Heading {
    title: shown_title(title),
    starter,
    started_at: opening.at,
    post_count: db.post_count(id),
    is_unlisted,
  }
}

pub data Opening { title: Title, body: Body }

// Returns the new thread's id.
export mutation start(edit db: State, edit tx: Tx, opening: Opening) -> Text {
  // A wait in another thread doesn't stop anyone from starting one.
  claim if (old db).is_valid() { fails == (old db).is_at_daily_limit(tx.user_id, tx.now) }
  claim if (old db).is_valid() and succeeds {
    db.threads.row(result)?.title == opening.title
      and db.posts.row((result, 1))?.content == :written(opening.body)
  }

  // The proof of the invariants doesn't find this by itself.
  claim if (old db).is_valid() and succeeds { db.is_valid() }

  spec was = db
  Opening { title, body } = opening
  id = tx.new_id()
  thread = Thread { title, last_post_at: tx.now }
  db.threads.insert(id, thread)
  _ = posts.append(edit db, tx, id, thread, posts.Reply { body })
  proof {
    if was.is_valid() { state.appending_keeps_valid(was, db, id, none) }
  }

  id
}
