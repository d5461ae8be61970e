import tasks
import test_tabs { css }
import server/scenarios { wait }
import ../account { joined, signed_in }
import ../main { play }
import ../moderation { record_of }
import ../people { invited }
import ../posts
import ../threads { filters_with, thread_by }
import ./tab_helpers { post_reply }

with scenarios, test_tabs

test "an unlisted thread is only under Unlisted, and goes on as before until it's listed again" {
  play(() => {
    ((ann, _), bo, admin) = (invited("ann", full_name: "Ann Lee"), joined("bo"), signed_in("admin"))
    id = thread_by([ann, ann, ann, bo])
    admin.send(Server.posts.take_down(id, 2, :remove))
    unlisting = Server.moderation.set_unlisted(id, true)
    expect bo.send(unlisting) fails e and e.kind is :forbidden
    for _ in 0..2 { admin.send(unlisting) }
    for search in ["", "bike lanes"] {
      expect filters_with(bo, id, search: search) == [:unlisted]
      expect filters_with(admin, id, search: search) == [:unlisted]
    }

    _ = thread_by([admin], "Before his reply")
    wait(1m)
    tab = bo.open_tab("/threads/{id}")
    expect tab.texts(css(".unlisted"))
      == ["This thread is unlisted. It appears only under Unlisted."]
    post_reply(tab, "Still here")
    expect filters_with(bo, id) == [:unlisted]
    expect ann.open_tab("/?filter=unlisted").is_visible("Waiting for 6 more posts from others")

    wait(1m)
    _ = thread_by([admin], "After his reply")
    admin.send(Server.moderation.set_unlisted(id, false))
    wait(3s)
    expect tab.count(css(".unlisted")) == 0
    expect tab.texts(css(".log span")) == [
      "Admin listed the thread again.",
      "Admin unlisted the thread.",
      "Admin removed post 2 by Ann Lee.",
    ]

    tab.click("Threads")
    expect tab.texts(css(".threads h2")) == ["After his reply", "Bike lanes", "Before his reply"]
    tab.click("Unlisted")
    expect tab.is_visible("No thread is unlisted.")
  })
}

test "a moderator unlists a thread from its screen, even by a double click, and lists it again" {
  play(() => {
    (mo, _) = invited("mo", :moderator)
    id = thread_by([mo])
    tab = mo.open_tab("/threads/{id}")
    tab.click("Moderate")
    tab.double_click("Unlist thread")
    expect filters_with(mo, id) == [:unlisted]
    wait(1s)
    tab.click("List thread again")
    expect filters_with(mo, id) == [:latest, :mine]
  })
}

test "two moderators who unlist a thread at once add one entry" {
  play(() => {
    moderators = [signed_in("admin"), invited("mo", :moderator).0]
    id = thread_by(moderators)
    simulate(only: [], () => {
      unlisting = Server.moderation.set_unlisted(id, true)
      expect tasks.map_index(2, i => moderators[i].post_call(unlisting).status()) == [200, 200]
      expect record_of(moderators[0], id).size == 1
    })
  })
}

test "unlisted threads leave no gaps in Latest's pages, and have pages of their own" {
  play(() => {
    admin = signed_in("admin")
    for number in 1..=45 {
      id = thread_by([admin], "Thread {number}")
      if number > 23 { admin.send(Server.moderation.set_unlisted(id, true)) }
    }

    tab = joined("bo").open_tab("/")
    expect tab.texts(css(".threads h2")) == List.filled_by(20, i => "Thread {23 - i}")
    tab.click("Older threads")
    expect tab.texts(css(".threads h2")) == ["Thread 3", "Thread 2", "Thread 1"]
    tab.click("Unlisted")
    expect tab.texts(css(".threads h2")) == List.filled_by(20, i => "Thread {45 - i}")
    tab.click("Older threads")
    expect tab.texts(css(".threads h2")) == ["Thread 25", "Thread 24"]
    expect not tab.is_visible("Older threads")
  })
}

test "Latest says that every thread is unlisted just while that's so" {
  play(() => {
    admin = signed_in("admin")
    ids = List.filled_by(21, _ => thread_by([admin]))
    tab = joined("bo").open_tab("/")
    tab.click("Older threads")
    for id in ids[..20] { admin.send(Server.moderation.set_unlisted(id, true)) }
    wait(3s)
    expect tab.count(css(".empty")) == 1 and not tab.is_visible("Every thread is unlisted.")

    admin.send(Server.moderation.set_unlisted(ids[20], true))
    tab.visit("/")
    expect tab.texts(css(".empty")) == ["Every thread is unlisted."]
    tab.type("Search titles", "bike")
    expect tab.texts(css(".empty")) == ["No title here has those words."]
  })
}
