// What the server saves. Rows are held in memory, and each change is synced to disk before the
// reply is sent. rules.stet has what every change has to follow, and invariants.stet how the rows
// agree with one another.
part invariants
part log_rules
part name_rules
part post_rules
part request_rules
part rules

import time
import unicode
import server/backend { User }
import server/members
import server/private_rows { Private }
import server/saved_state { Tx }
import server/store
import ../share/pace { Share, Turn }
import ../share/visibility { has_visible }
import ./names
import ./roles { Role }

// A form shows the message that follows each `where`.
pub type UserName = Text
  where not it.is_blank() and it.char_count() <= 100, "Enter a name of up to 100 characters."

// This isn't a unique index, since admins and some older accounts share a name.
pub data NameIndexes { name_key: store.Index<Text> }

pub NameIndexes is store.Indexes<Text, UserName> {
  fn add_keys(edit self, _id: Text, name: UserName) { @name_key.add(names.key(name)) }
}

// Older data has titles, posts and reasons of only invisible characters, so a row has a looser type
// than what a member may send. Each pair has its message twice, since a member is shown that of
// whichever `where` their text fails, and Stet only takes a message that's written out in place.
pub type SavedTitle = Text
  where not unicode.trim(it).is_empty() and it.char_count() <= 120,
    "Enter a title of up to 120 characters."

pub type Title = SavedTitle where has_visible(it), "Enter a title of up to 120 characters."

pub type SavedBody = Text
  where not unicode.trim(it).is_empty() and it.char_count() <= 5_000,
    "Write something, in up to 5,000 characters."

pub type Body = SavedBody where has_visible(it), "Write something, in up to 5,000 characters."

// Show a saved title only through this.
pub fn shown_title(saved: SavedTitle) -> Title {
  claim if has_visible(saved) { result == saved }

  if has_visible(saved) { saved } else { "Untitled" }
}

pub data Thread {
  title: SavedTitle,
  share: Share = pace.usual_share,
  exempt_ids: List<Text> = [],
  last_post_at: Moment,
  is_unlisted: Bool = false,
}

pub data ThreadIndexes { last_post_at: store.Index<Moment> }

pub ThreadIndexes is store.Indexes<Text, Thread> {
  fn add_keys(edit self, _id: Text, thread: Thread) { @last_post_at.add(thread.last_post_at) }
}

// What a moderator can do to a thread. An exemption has the member's id.
pub type Decision =
  | set_share(Share)
  | exempt(Text)
  | end_exemption(Text)
  | rename(SavedTitle)
  | remove_post(number: Int, author_id: Text)
  | set_unlisted(Bool)

// In the code, a thread's "log" is what README.md, NOTES.md and the screens call its record. The
// name is in the saved data and in a call's address. It's neither the store's file nor the server's
// output, which Stet's own messages and guides also call logs.
pub data LogEntry { moderator_id: Text, at: Moment, decision: Decision }

// This finds the entries that name a member.
pub data LogIndexes { member: store.Index<Text> }

pub LogIndexes is store.Indexes<InThread, LogEntry> {
  fn add_keys(edit self, _key: InThread, entry: LogEntry) {
    @member.add(entry.moderator_id)
    match entry.decision {
      :exempt(id) | :end_exemption(id) | :remove_post(_, id) => @member.add(id)
      :set_share(_) | :rename(_) | :set_unlisted(_) => {}
    }
  }
}

pub fn Thread.after(self, decision: Decision) -> Thread {
  var thread = copy self
  match decision {
    :set_share(share) => thread.share = share
    :exempt(id) => thread.exempt_ids.push(id)
    :end_exemption(id) => thread.exempt_ids = @exempt_ids.filter(other => other != id)
    :rename(title) => thread.title = title
    :remove_post(_, _) => {}
    :set_unlisted(is_unlisted) => thread.is_unlisted = is_unlisted
  }

  thread
}

// An author withdraws a post, and a moderator removes one. Either way, only its words go.
pub type Content = written(SavedBody) | withdrawn | removed

// `answers` is the number of an earlier post in the same thread.
pub data Post { author_id: Text, at: Moment, content: Content, answers: Int? = none }

// A thread's id, and a row's number in that thread, counting from 1.
pub type InThread = (Text, Int)

// These find a member's posts by their id, and then by a thread's id or by a date in UTC.
pub data PostIndexes { author: store.Index<(Text, Text)>, date: store.Index<(Text, time.Date)> }

pub PostIndexes is store.Indexes<InThread, Post> {
  fn add_keys(edit self, key: InThread, post: Post) {
    @author.add((post.author_id, key.0))
    @date.add((post.author_id, time.date(post.at)))
  }
}

// Posts stay in memory for good, so this keeps a script from filling it. It's more than a post
// every half minute for eight hours, so a person shouldn't meet it.
pub const max_posts_a_day = 1_000

pub type Note = Text where it.char_count() <= 300, "Keep the note to 300 characters."

pub type SavedReason = Text
  where not unicode.trim(it).is_empty() and it.char_count() <= 300,
    "Give a reason, in up to 300 characters."

pub type Reason = SavedReason where has_visible(it), "Give a reason, in up to 300 characters."

// What a member wants of the moderators. `until` is when the asker's wait ends if nothing happens.
pub type Matter = ask(note: Note, until: Moment) | report(reason: SavedReason)

pub type Status = open | room_given | declined | wait_ended | kept | removed | withdrawn

// `serial` is its place among everyone's requests. That's never sent, since a gap would give away
// one that the reader mustn't know of.
pub data Request { serial: Int, at: Moment, matter: Matter, status: Status = :open }

// Nothing is saved at the moment that a day runs out, so read a request's status through this.
pub fn Request.status_at(self, now: Moment) -> Status {
  if @status is :open and @matter is :ask(_, until) and now >= until {
    :wait_ended
  } else {
    @status
  }
}

// The post that a request is about, and who sent it. An ask is about its sender's latest post
// there, so they need a new post to ask again. It's saved as a tuple, and to make it a record every
// saved key would have to be converted. So these functions name its parts instead.
pub type RequestKey = (Text, Int, Text)

pub fn thread_id_of(key: RequestKey) -> Str { key.0 }
pub fn post_number_of(key: RequestKey) -> Int { key.1 }
pub fn sender_id_of(key: RequestKey) -> Str { key.2 }
pub fn post_of(key: RequestKey) -> InThread { (key.0, key.1) }

// The code and its claims both call those, so this is what would notice if two were swapped.
pub proof fn key_parts_are_named_rightly(thread_id: Text, number: Int, sender_id: Text) {
  spec key = (thread_id, number, sender_id)
  claim (thread_id_of(key), post_number_of(key), sender_id_of(key)) == key
  claim post_of(key) == (thread_id, number)
}

// "Open" here means saved as open, so it includes an ask whose day has run out.
pub data RequestIndexes {
  sender: store.Index<(Text, Int)>,      // and then by serial
  date: store.Index<(Text, time.Date)>,  // by sender, and then by a date in UTC
  reporter: store.Index<Text>,           // open or closed
  open_ask: store.Index<Moment>,         // by `until`
  open_ask_in: store.Index<Text>,
  open_report: store.Index<Int>,  // by serial
  open_report_on: store.Index<InThread>,
}

pub RequestIndexes is store.Indexes<RequestKey, Request> {
  fn add_keys(edit self, key: RequestKey, request: Request) {
    (thread_id, number, sender_id) = key
    @sender.add((sender_id, request.serial))
    @date.add((sender_id, time.date(request.at)))
    if request.matter is :report(_) { @reporter.add(sender_id) }
    if request.status is not :open { return }
    if request.matter is :ask(_, until) {
      @open_ask.add(until)
      @open_ask_in.add(thread_id)
    } else {
      @open_report.add(request.serial)
      @open_report_on.add((thread_id, number))
    }
  }
}

pub type Requests = store.Table<RequestKey, Request, store.InMemory, RequestIndexes>

pub const max_requests_a_day = 20

pub data Bookmark { last_read: Int }

pub type State {
  // By user id. Show these to others, and not email addresses.
  pub names: store.Table<Text, UserName, store.InMemory, NameIndexes> = store.Table(),
  pub threads: store.Table<Text, Thread, store.InMemory, ThreadIndexes> = store.Table(),  // by id
  pub posts: store.Table<InThread, Post, store.InMemory, PostIndexes> = store.Table(),

  // Each thread's record of what moderators have done.
  pub log: store.Table<InThread, LogEntry, store.InMemory, LogIndexes> = store.Table(),
  pub requests: Requests = store.Table(),

  // By user id, and then thread id. Its keys alone would say who has opened what, so other modules
  // can only reach it through `bookmark` and `set_bookmark`.
  bookmarks: store.Table<(Text, Text), Private<Bookmark>> = store.Table(),
}

pub State is store.Tables

pub const database = saved_state.Database<State>.new()

// Users sign in with an email address that they've shown is theirs. Their session is in a cookie.
pub const store_options: saved_state.Options = saved_state.Options {
  members: members.Options {
    token_transport: :cookie,
    names: :confirmed_emails,
    // This lets an admin who leaves be removed by another.
    top_role: Role.admin.rank(),
  },
}

pub fn State.bookmark(self, user: User, thread_id: Str) -> Private<Bookmark>? {
  @bookmarks.get((user.id, thread_id))
}

pub fn State.set_bookmark(edit self, tx: Tx, thread_id: Str, last_read: Int) {
  @bookmarks.put((tx.user_id, thread_id), Private(tx.user_id, Bookmark { last_read }))
}

pub fn State.is_named_in_log(self, member_id: Str) -> Bool {
  @log.count_by(it => it.member, member_id) > 0
}

pub fn State.post_count(self, thread_id: Str) -> Int { @posts.count_under(thread_id) }

// This counts their posts in every thread, including those that have been taken down.
pub fn State.is_at_daily_limit(self, member_id: Str, now: Moment) -> Bool {
  @posts.count_by(it => it.date, (member_id, time.date(now))) >= max_posts_a_day
}

pub fn State.is_out_of_requests(self, member_id: Str, now: Moment) -> Bool {
  @requests.count_by(it => it.date, (member_id, time.date(now))) >= max_requests_a_day
}

pub fn State.request(self, key: RequestKey) -> Request {
  @requests.get(key) else panic("the key came from an index")
}

// This includes those whose day has run out since the thread last changed.
pub fn State.asks_saved_as_open(self, thread_id: Str) -> List<RequestKey> {
  claim every key: RequestKey {
    result.has(key) == (thread_id_of(key) == thread_id and is_ask_saved_as_open(@requests.row(key)))
  }

  @requests.all_with_key(it => it.open_ask_in, thread_id).keys()
}

pub fn State.open_reports(self, thread_id: Str, number: Int) -> List<RequestKey> {
  claim every key: RequestKey {
    result.has(key) == (post_of(key) == (thread_id, number) and is_open_report(@requests.row(key)))
  }

  @requests.all_with_key(it => it.open_report_on, (thread_id, number)).keys()
}

// A wait is worked out from a thread's row and its posts, so this also means that none has changed.
pub spec fn State.has_same_threads_as(self, was: State) -> Bool {
  identical(@threads, was.threads) and identical(@posts, was.posts) and identical(@log, was.log)
}

// This is still true once its day has run out, when `status_at` says that it has closed.
pub spec fn is_ask_saved_as_open(row: Request?) -> Bool {
  row is some(request) and request.status is :open and request.matter is :ask(_, _)
}

pub spec fn is_open_report(row: Request?) -> Bool {
  row is some(request) and request.status is :open and request.matter is :report(_)
}

// Returns who wrote a thread's last ten posts and when, oldest first.
pub fn State.last_ten(self, thread_id: Str) -> List<Turn> {
  // The rules and the mutations both call this, so only these claims would notice if it skipped a
  // post, such as a withdrawn one.
  spec total = @posts.count_under(thread_id)
  claim result.size == min(total, 10)
  claim every i in 0..result.size {
    @posts.row((thread_id, total - result.size + 1 + i)) is some(post)
      and result[i] == Turn { author_id: post.author_id, at: post.at }
  }

  count = @post_count(thread_id)
  size = min(count, pace.window)
  List.filled_by(size, i => {
    saved = @posts.get((thread_id, count - size + 1 + i)) else panic("no number is skipped")
    Turn { author_id: saved.author_id, at: saved.at }
  })
}
