import test_tabs { BrowserTab, css }
import url
import server/scenarios { becomes_true, wait }
import ../account { joined, signed_in }
import ../main { play }
import ../moderation
import ../posts { replying }
import ../reading
import ../threads { Filter, thread_by }

with scenarios, test_tabs

const no_older = "There are no older threads."
const all_read = "You've read everything."
const no_threads = "Nobody has said anything yet. Start the first thread."
const no_match = "No title here has those words."

fn message(tab: BrowserTab) -> Text { tab.texts(css(".empty")).join("") }

test "a later page that has emptied says only that there are no older threads" {
  set_time_limit(2m)
  play(() => {
    (ann, bo) = (joined("ann"), joined("bo"))
    ids = List.filled_by(21, i => thread_by([ann], "Thread {i + 1}"))
    tab = bo.open_tab("/")
    for target in ["Unread", "Older threads", "Thread 1"] { tab.click(target) }
    tab.back()
    expect message(tab) == no_older
    tab.click("Newest threads")
    expect tab.count(css(".threads .badge", text: "New")) == 20

    for target in ["Latest", "Older threads"] { tab.click(target) }
    _ = ann.send(replying(ids[0]))
    expect becomes_true(3s, () => message(tab) == no_older) and tab.is_visible("Newest threads")

    for i, id in ids {
      bo.send(Server.reading.mark(id, if i == 0 { 2 } else { 1 }))
    }

    tab.click("Unread")
    expect message(tab) == all_read
  })
}

test "a search for an invisible character doesn't say that there's nothing to read" {
  play(() => {
    ann = joined("ann")
    _ = thread_by([ann])
    tab = joined("bo").open_tab(each("/", "/?filter=unread"))
    tab.type("Search titles", "\u{200b}")
    expect message(tab) == no_match
  })
}

test "a list that hasn't arrived isn't said to be empty" {
  play(() => {
    _ = thread_by([joined("ann")])
    tab = joined("bo").open_tab("/?filter=unlisted")
    tab.set_network(:offline)
    tab.click(each("Latest", "Unread"))
    expect message(tab) != no_threads and message(tab) != all_read
  })
}

// What a thread is to the reader.
data Kind { is_read: Bool = false, is_mine: Bool = false, is_unlisted: Bool = false }

fn is_under(filter: Filter, kind: Kind) -> Bool {
  match filter {
    :latest => not kind.is_unlisted
    :unread => not kind.is_unlisted and not kind.is_read
    :mine => not kind.is_unlisted and kind.is_mine
    :unlisted => kind.is_unlisted
  }
}

table with_nothing_under(filter: Filter) -> Str {
  :latest   => "Every thread is unlisted."
  :unread   => all_read
  :mine     => "The threads that you post in will be listed here."
  :unlisted => "No thread is unlisted."
}

// Each has what's typed, and whether it finds "Bike lanes".
const searches: List<(Text, Bool)> = [
  ("", true),
  (" ", true),
  ("bike", true),
  ("bees", false),
  ("\u{200b}", false),
]

// Each has the oldest of 21 threads, which is alone on the later page, and then the rest. Between
// them, each filter has nothing at all in one, and nothing but on its first page in another.
const forums: List<(Kind, Kind)> = [
  (Kind { is_unlisted: true }, Kind { is_mine: true }),
  (Kind { is_read: true }, Kind { is_unlisted: true }),
  (Kind { is_unlisted: true }, Kind { is_unlisted: true, is_mine: true }),
  (Kind { is_mine: true }, Kind { is_read: true }),
]

test "whatever the filter, search and page, the list's message is true" {
  set_time_limit(2m)
  play(() => {
    (oldest, rest) = forums[each(0..forums.size)]
    (admin, bo) = (signed_in("admin"), joined("bo"))
    kinds = List.filled_by(21, i => if i == 0 { oldest } else { rest })
    ids = kinds.map(kind => thread_by([if kind.is_mine { copy bo } else { copy admin }]))
    later = bo.send(Server.threads.list(:latest, "", "")).next else never
    for i, kind in kinds {
      if kind.is_read { bo.send(Server.reading.mark(ids[i], 1)) }
      if kind.is_unlisted { admin.send(Server.moderation.set_unlisted(ids[i], true)) }
    }

    (tab, filter) = (bo.open_tab("/"), Filter.all[each(0..Filter.all.size)])
    for (search, is_found) in searches {
      var query: Text = "filter={filter.name}"
      url.add_param(edit query, "search", search)
      url.add_param(edit query, "before", later)
      tab.visit("/?{query}")
      on_later = if is_found and is_under(filter, oldest) { "" } else { no_older }
      expect message(tab) == on_later and tab.is_visible("Newest threads")

      // Typing asks for the first page, and until that arrives there's nothing new to say.
      tab.set_network(:offline)
      tab.type("Search titles", "{search} ")
      expect message(tab) == on_later
      tab.set_network(:ok)

      tab.type("Search titles", search)
      if is_found and kinds.any(kind => is_under(filter, kind)) {
        expect message(tab) == ""
      } else {
        expect message(tab)
          == if search.trim() == "" { with_nothing_under(filter) } else { no_match }
      }
    }
  })
}
