import test_tabs { css }
import server/scenarios { becomes_true, wait }
import ../account { joined }
import ../main { play }
import ../posts { replying }
import ../threads { thread_by }

with scenarios, test_tabs

test "each row has its thread's count, last author and strip, and the reader's own wait" {
  play(() => {
    (ann, bo) = (joined("ann"), joined("bo"))
    id = thread_by([ann, ann, ann, bo])
    tab = ann.open_tab("/")
    expect tab.texts(css(".latest")) == ["4 posts · Latest by bo · now"]
    expect tab.name_of(css(".small-strip")) == "The latest posts are by ann, ann, ann, and bo"
    expect tab.count(css(".small-strip .vacant")) == 6
    expect tab.texts(css(".badge.warning")) == ["Waiting for 7 more posts from others"]
    expect bo.open_tab("/").count(css(".badge.warning")) == 0

    _ = bo.send(replying(id))
    expect becomes_true(3s, () => tab.is_visible("Waiting for 6 more posts from others"))
  })
}

test "a member finds threads by their titles' words, and the ones that they've posted in" {
  play(() => {
    (ann, bo) = (joined("ann"), joined("bo"))
    tab = ann.open_tab("/")
    expect tab.is_visible("Nobody has said anything yet. Start the first thread.")
    _ = thread_by([bo, ann], "The new café")
    _ = thread_by([bo], "New benches")
    _ = thread_by([ann], "Compost")
    wait(3s)

    tab.type("Search titles", "cafe NEW")
    expect tab.texts(css(".threads h2")) == ["The new café"]
    tab.type("Search titles", "bees")
    expect tab.is_visible("No title here has those words.")
    tab.type("Search titles", "")
    tab.click("Yours")
    expect tab.texts(css(".threads h2")) == ["Compost", "The new café"]
  })
}

test "older threads start where the first page ends, and a search starts over" {
  play(() => {
    ann = joined("ann")
    for number in 1..=22 { _ = thread_by([ann], "Thread {number}") }
    tab = ann.open_tab("/")
    expect tab.texts(css(".threads h2")) == List.filled_by(20, i => "Thread {22 - i}")
    tab.click("Older threads")
    expect tab.texts(css(".threads h2")) == ["Thread 2", "Thread 1"]
    tab.type("Search titles", "22")
    expect tab.texts(css(".threads h2")) == ["Thread 22"]
  })
}
