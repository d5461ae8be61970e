import random
import test_tabs { css }
import server/scenarios { TestClient, wait }
import ../account { joined, signed_in }
import ../main { play }
import ../moderation
import ../people { id_of }
import ../posts { replying }
import ../reading
import ../threads { thread_by }
import ./tab_helpers { post_reply }

with scenarios, test_tabs

test "a member sees how much is new, and is taken to where they left off" {
  play(() => {
    (ann, bo) = (joined("ann"), joined("bo"))
    id = thread_by([ann])
    tab = bo.open_tab("/")
    expect tab.texts(css(".badge")) == ["New"]
    tab.click("Bike lanes")
    expect tab.count(css(".new-line")) == 0
    tab.click("Threads")
    expect tab.count(css(".badge")) == 0
    tab.click("Unread")
    expect tab.is_visible("You've read everything.")

    for _ in 0..2 { _ = ann.send(replying(id)) }
    wait(3s)
    expect tab.texts(css(".badge")) == ["2 new"]
    tab.click("Bike lanes")
    wait(3s)
    expect tab.address() == "/threads/{id}?page=1#post-2"
    expect tab.attribute(css(".new-line + .post"), "id") == "post-2"
    expect bo.send(Server.reading.last_read(id)) == 3
  })
}

test "a post that arrives in a hidden tab isn't read until that's shown" {
  play(() => {
    (ann, bo) = (joined("ann"), joined("bo"))
    id = thread_by([ann])
    tab = bo.open_tab("/threads/{id}")
    tab.hide()
    _ = ann.send(replying(id))
    wait(5s)
    expect bo.send(Server.reading.last_read(id)) == 1
    tab.show()
    wait(3s)
    expect bo.send(Server.reading.last_read(id)) == 2
  })
}

test "a bookmark never goes back, or past the end" {
  play(() => {
    ann = joined("ann")
    id = thread_by([ann, ann])
    for number in [2, 1] { ann.send(Server.reading.mark(id, number)) }
    expect ann.send(Server.reading.mark(id, 3)) fails e and e.kind is :not_found
    expect ann.send(Server.reading.last_read(id)) == 2
  })
}

test "a member's own reply isn't news to them" {
  play(() => {
    ann = joined("ann")
    id = thread_by([ann])
    ann.send(Server.reading.mark(id, 1))
    tab = ann.open_tab("/threads/{id}")
    post_reply(tab, "Me again")
    expect tab.count(css(".post")) == 2 and tab.count(css(".new-line")) == 0
    tab.click("Threads")
    expect tab.count(css(".badge")) == 0
  })
}

// Returns the id of a thread that the admin has filled, and is exempt in.
fn long_thread(admin: TestClient, post_count: Int) -> Text {
  id = thread_by([admin])
  admin.send(Server.moderation.exempt(id, id_of(admin, "admin")))
  for _ in 1..post_count { _ = admin.send(replying(id)) }
  id
}

test "replying from a long thread's first page leaves the rest of it unread" {
  play(() => {
    admin = signed_in("admin")
    id = long_thread(admin, 80)
    tab = joined("bo").open_tab("/threads/{id}")
    post_reply(tab, "Me too")
    expect tab.address() == "/threads/{id}?page=4#post-81"
    expect tab.texts(css(".skipped p")) == ["50 earlier posts are unread. Go to post 26"]
    expect tab.attribute("Go to post 26", "href") == "/threads/{id}?page=2#post-26"

    tab.visit("/?filter=unread")
    expect tab.texts(css(".badge")) == ["56 new"]
    tab.click("Bike lanes")
    expect tab.address() == "/threads/{id}?page=2#post-26"
    tab.visit("/?filter=unread")
    expect tab.texts(css(".badge")) == ["31 new"]

    tab.visit("/threads/{id}?page=4")
    expect tab.texts(css(".skipped p")) == ["25 earlier posts are unread. Go to post 51"]
    tab.click("Mark all as read")
    expect tab.count(css(".skipped")) == 0
    tab.visit("/?filter=unread")
    expect tab.is_visible("You've read everything.")
    _ = admin.send(replying(id))
    wait(3s)
    expect tab.texts(css(".badge")) == ["1 new"]
  })
}

test "Mark all as read covers later pages, but not a post that comes while it's on its way" {
  play(() => {
    (admin, bo) = (signed_in("admin"), joined("bo"))
    id = long_thread(admin, 60)
    bo.send(Server.reading.mark(id, 24))
    tab = bo.open_tab("/threads/{id}?page=2")
    expect tab.texts(css(".skipped p")) == ["1 earlier post is unread. Go to post 25"]
    tab.set_network(:offline)
    tab.click("Mark all as read")
    _ = admin.send(replying(id))
    tab.set_network(:ok)
    wait(20s)
    expect bo.send(Server.reading.last_read(id)) == 60
  })
}

test "a page that's open is read once those before it have been" {
  play(() => {
    bo = joined("bo")
    id = long_thread(signed_in("admin"), 30)
    tab = bo.open_tab("/threads/{id}?page=2")
    bo.send(Server.reading.mark(id, 30))  // A tab that has an older release's page sends this.
    expect bo.send(Server.reading.last_read(id)) == 0
    bo.send(Server.reading.mark(id, 25))
    wait(3s)
    expect bo.send(Server.reading.last_read(id)) == 30 and tab.count(css(".skipped")) == 0
  })
}

test "however a member moves about, a page is read just if all before it were" (seed: u32) {
  set_time_limit(2m)
  play(() => {
    (admin, bo) = (signed_in("admin"), joined("bo"))
    var rng = random.new(seed), page = 1

    // The thread begins just short of a new page. This says whether each of its posts is read.
    var is_read = List.filled(25 * (1 + rng.below(3)) - rng.below(3), false)
    id = long_thread(admin, is_read.size)
    admin.send(Server.moderation.exempt(id, id_of(admin, "bo")))
    tab = bo.open_tab("/")
    for step in 0..12 {
      match if step == 0 { 0 } else { rng.below(5) } {
        0 | 1 => {
          page = 1 + rng.below(is_read.size.ceil_div(25))
          tab.visit("/threads/{id}?page={page}")
        }
        2 => {
          post_reply(tab, "Me too")
          is_read.push(false)
          page = is_read.size.ceil_div(25)
        }
        3 if tab.is_visible("Mark all as read") => {
          tab.click("Mark all as read")
          is_read.fill(true)
        }
        else => {
          _ = admin.send(replying(id))
          is_read.push(false)
        }
      }

      wait(3s)
      first = (page - 1) * 25
      skipped = is_read[..first].count(it => not it)
      if skipped > 0 {
        expect tab.texts(css(".skipped p"))[0].starts_with("{skipped} earlier post")
      } else {
        expect tab.count(css(".skipped")) == 0
        for i in first..min(first + 25, is_read.size) { is_read[i] = true }
      }

      expect bo.send(Server.reading.last_read(id)) == is_read.count(it => it)
    }
  })
}
