import test_tabs { BrowserTab, css }
import server/scenarios { becomes_true, wait }
import ../account { joined }
import ../main { play }
import ../posts { replying }
import ../reading
import ../threads { thread_by }

with scenarios, test_tabs

const no_older = "There are no older threads."
const all_read = "You've read everything."
const no_threads = "Nobody has said anything yet. Start the first thread."
const no_match = "No title here has those words."

fn message(tab: BrowserTab) -> Text { tab.texts(css(".empty")).join("") }

test "a later page that has emptied says only that there are no older threads" {
  set_time_limit(2m)
  play(() => {
    (ann, bo) = (joined("ann"), joined("bo"))
    ids = List.filled_by(21, i => thread_by([ann], "Thread {i + 1}"))
    tab = bo.open_tab("/")
    for target in ["Unread", "Older threads", "Thread 1"] { tab.click(target) }
    tab.back()
    expect message(tab) == no_older
    tab.click("Newest threads")
    expect tab.count(css(".threads .badge", text: "New")) == 20

    for target in ["Latest", "Older threads"] { tab.click(target) }
    _ = ann.send(replying(ids[0]))
    expect becomes_true(3s, () => message(tab) == no_older) and tab.is_visible("Newest threads")

    for i, id in ids {
      bo.send(Server.reading.mark(id, if i == 0 { 2 } else { 1 }))
    }

    tab.click("Unread")
    expect message(tab) == all_read
  })
}

test "a search for an invisible character doesn't say that there's nothing to read" {
  play(() => {
    ann = joined("ann")
    _ = thread_by([ann])
    tab = joined("bo").open_tab(each("/", "/?filter=unread"))
    tab.type("Search titles", "\u{200b}")
    expect message(tab) == no_match
  })
}

test "a list that hasn't arrived isn't said to be empty" {
  play(() => {
    _ = thread_by([joined("ann")])
    tab = joined("bo").open_tab("/?filter=unlisted")
    tab.set_network(:offline)
    tab.click(each("Latest", "Unread"))
    expect message(tab) != no_threads and message(tab) != all_read
  })
}
