import tasks
import test_tabs { css }
import server/scenarios { becomes_true, kill, start, wait }
import ../account { joined, signed_in }
import ../main { play }
import ../moderation { record_of }
import ../people { invited }
import ../posts
import ../queue { is_refused_as_closed }
import ../requests { reporting, states_of }
import ../threads { thread_by }
import ./tab_helpers { confirm_remove, queue_link }

with scenarios, test_tabs

test "a post's reports are one item, and Keep closes only those that the screen showed" {
  play(() => {
    (ann, bo, cy, di) = (joined("ann"), joined("bo"), joined("cy"), joined("di"))
    (id, admin) = (thread_by([ann]), signed_in("admin"))
    cy.send(reporting(id, 1, reason: "Rude"))
    bo.send(reporting(id, 1, reason: "Untrue"))
    tab = admin.open_tab("/queue")
    expect queue_link(tab) == "Queue 1"
    expect tab.texts(css(".item h2")) == ["Post 1 by ann was reported"]
    expect tab.texts(css(".words")) == ["Post 1"]
    expect tab.texts(css(".reasons li")) == ["cy: Rude", "bo: Untrue"]
    expect tab.attribute("Bike lanes", "href") == "/threads/{id}?page=1#post-1"

    tab.set_network(:late_request(2s))
    tab.click("Keep post 1 in Bike lanes")
    di.send(reporting(id, 1, reason: "x".repeat(300)))
    wait(10s)
    tab.set_network(:ok)
    expect tab.texts(css(".reasons li")) == ["di: {"x".repeat(300)}"]
    expect [bo, cy, di].flat_map(states_of) == [:kept, :kept, :open]
    expect record_of(ann, id).is_empty()
    expect bo.send(reporting(id, 1)) fails e and e.message == "You've already reported that post."

    tab.click("Bike lanes")
    tab.click("Remove post 1")
    confirm_remove(tab)
    expect record_of(ann, id) == ["Admin removed post 1 by ann."]
    expect [bo, cy, di].flat_map(states_of) == [:kept, :kept, :removed]
    expect queue_link(tab) == "Queue"
    tab.click("Queue")
    expect tab.is_visible("Nothing is waiting for you.")
    expect joined("ed").send(reporting(id, 1)) fails e
      and e.message == "That post has already been taken down."
  })
}

test "an item is placed by its oldest open report, and Remove closes even one that wasn't shown" {
  play(() => {
    (ann, (bo, bo_id), (cy, cy_id), di) =
      (joined("ann"), invited("bo"), invited("cy"), joined("di"))
    (id, admin) = (thread_by([ann, ann]), signed_in("admin"))
    tab = admin.open_tab("/queue")
    for (reporter, number) in [(copy bo, 2), (copy bo, 1), (copy cy, 2)] {
      reporter.send(reporting(id, number))
    }

    headings = [1, 2].map(number => "Post {number} by ann was reported")
    expect becomes_true(3s, () => tab.texts(css(".item h2")) == headings.reversed())
    admin.send(Server.queue.keep(id, 2, [bo_id]))
    expect becomes_true(3s, () => tab.texts(css(".item h2")) == headings)
    expect is_refused_as_closed(admin, Server.queue.remove(id, 2, [bo_id]))

    di.send(reporting(id, 2))
    admin.send(Server.queue.remove(id, 2, [bo_id, cy_id]))
    wait(3s)
    tab.click("Remove post 1 in Bike lanes")
    confirm_remove(tab)
    expect [bo, cy, di].flat_map(states_of) == [:removed, :kept, :removed, :removed]
    expect record_of(ann, id) == [1, 2].map(number => "Admin removed post {number} by ann.")
  })
}

test "of a Keep and a Remove at once, one is refused and changes nothing" {
  play(() => {
    (ann, (bo, bo_id)) = (joined("ann"), invited("bo"))
    (id, moderators) = (thread_by([ann]), [signed_in("admin"), invited("mo", :moderator).0])
    bo.send(reporting(id, 1))
    answers = [Server.queue.keep(id, 1, [bo_id]), Server.queue.remove(id, 1, [bo_id])]
    simulate(only: [], () => {
      are_refused = tasks.map_index(2, i => is_refused_as_closed(moderators[i], answers[i]))
      is_removed = are_refused[0]
      expect are_refused[1] != is_removed
      expect states_of(bo) == [if is_removed { :removed } else { :kept }]
      expect record_of(bo, id).size == (if is_removed { 1 } else { 0 })
      expect (bo.send(Server.posts.page(id, 1)).posts[0].content is :removed) == is_removed
    })
  })
}

test "a moderator can't see, count or answer a report on their own post" {
  play(() => {
    ((mo, _), (bo, bo_id), admin) = (invited("mo", :moderator), invited("bo"), signed_in("admin"))
    id = thread_by([mo, mo])
    admin.send(Server.moderation.set_unlisted(id, true))
    bo.send(reporting(id, 1))
    (admins_tab, mos_tab) = (admin.open_tab("/queue"), mo.open_tab("/queue"))
    expect queue_link(admins_tab) == "Queue 1" and admins_tab.count(css(".item")) == 1
    expect queue_link(mos_tab) == "Queue" and mos_tab.is_visible("Nothing is waiting for you.")
    for number in [1, 2] {
      for answer in [
        Server.queue.keep(id, number, [bo_id]),
        Server.queue.remove(id, number, [bo_id]),
      ] {
        expect mo.send(answer) fails e
          and e.message == "Only another moderator can answer reports on your posts."
      }
    }

    mo.send(Server.posts.take_down(id, 1, :withdraw))
    expect becomes_true(
      3s,
      () => admins_tab.count(css(".item")) == 0 and queue_link(admins_tab) == "Queue",
    )
    expect states_of(bo) == [:withdrawn]
  })
}

test "the queue has 20 items to a page, also after a restart" {
  play(() => {
    (ann, reporters) = (joined("ann"), ["bo", "cy", "di"].map(name => joined(name)))
    ids = List.filled_by(45, i => thread_by([ann], "{i}"))
    for i, id in ids.reversed() { reporters[i / 20].send(reporting(id, 1)) }
    if each(false, true) {
      kill()
      start([])
    }

    tab = signed_in("admin").open_tab("/queue")
    expect queue_link(tab) == "Queue 45"
    for page, size in [20, 20, 5] {
      if page > 0 { tab.click("Next page") }
      expect tab.texts(css(".item a")) == List.filled_by(size, i => "{44 - page * 20 - i}")
    }
  })
}

test "someone who is no longer a moderator loses the queue and its link" {
  play(() => {
    (mo, mo_id) = invited("mo", :moderator)
    tab = mo.open_tab("/")
    expect queue_link(tab) == "Queue"
    signed_in("admin").send(Server.people.set_role(mo_id, :member))
    wait(5s)
    expect queue_link(tab) == "" and tab.is_visible("Start a thread")
    expect mo.send(Server.queue.size()) fails e and e.kind is :forbidden
    expect mo.send(Server.queue.page(1)) fails e and e.kind is :forbidden
  })
}

test "a moderator who is removing a post as another keeps it is told that they were too late" {
  play(() => {
    (ann, (bo, bo_id)) = (joined("ann"), invited("bo"))
    id = thread_by([ann])
    bo.send(reporting(id, 1))
    tab = invited("mo", :moderator).0.open_tab("/queue")
    tab.click("Remove post 1 in Bike lanes")
    has_confirmed = each(false, true)
    if has_confirmed {
      tab.set_network(:late_request(2s))
      confirm_remove(tab)
    }

    signed_in("admin").send(Server.queue.keep(id, 1, [bo_id]))
    wait(10s)
    told = if has_confirmed {
      "That request is already closed."
    } else {
      "This page changed before you could answer"
    }

    expect tab.screen().contains(told) and tab.count(css("dialog")) == 0
    expect states_of(bo) == [:kept] and record_of(bo, id).is_empty()
  })
}

test "a page number that's out of range gives the nearest page, and a member gets no queue" {
  play(() => {
    bo = joined("bo")
    bo.send(reporting(thread_by([joined("ann")]), 1))
    tab = bo.open_tab("/requests?page=99")
    expect tab.texts(css("tbody a")) == ["Reported post 1 in “Bike lanes”"]
    expect tab.texts(css("tbody .badge")) == ["Open"]
    expect signed_in("admin").open_tab("/queue?page=0").texts(css(".item h2"))
      == ["Post 1 by ann was reported"]
    tab.visit("/queue")
    expect tab.texts(css("h1")) == ["You don't have permission to do that."]
  })
}
