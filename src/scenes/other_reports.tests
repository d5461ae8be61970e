import test_tabs { BrowserTab, css }
import server/scenarios { becomes_true, kill, start, wait }
import ../account { joined, signed_in }
import ../main { play }
import ../moderation
import ../people { invited }
import ../posts
import ../queue
import ../requests { asking, reporting, states_of }
import ../threads { thread_by }
import ./tab_helpers { confirm_remove, queue_link }

with scenarios, test_tabs

// Returns each reporter's name and reason, followed by the line under those if there is one.
fn reasons(tab: BrowserTab) -> List<Text> { tab.texts(css(".reasons li")) }

test "someone's only report has no line under it" {
  play(() => {
    joined("bo").send(reporting(thread_by([joined("ann")]), 1, reason: "Rude"))
    tab = signed_in("admin").open_tab("/queue")
    expect reasons(tab) == ["bo: Rude"] and tab.count(css(".reasons small")) == 0
  })
}

test "the line counts a member's reports in every thread, by state and in a fixed order" {
  play(() => {
    (ann, (bo, bo_id), admin) = (joined("ann"), invited("bo"), signed_in("admin"))
    (bikes, bees) = (thread_by([ann, ann, ann]), thread_by([ann, ann, ann], "Bees"))
    for number in [1, 2, 3] { bo.send(reporting(bikes, number, reason: "Rude")) }
    for number in [1, 2] { bo.send(reporting(bees, number, reason: "Rude")) }
    ann.send(Server.posts.take_down(bikes, 1, :withdraw))
    admin.send(Server.queue.remove(bikes, 2, [bo_id]))
    admin.send(Server.queue.keep(bikes, 3, [bo_id]))
    admin.send(Server.queue.keep(bees, 1, [bo_id]))
    tab = admin.open_tab("/queue")
    expect reasons(tab) == ["bo: Rude Other reports: 2 kept, 1 removed, 1 withdrawn"]

    bo.send(reporting(bees, 3, reason: "Rude"))
    both = List<Text>.filled(2, "bo: Rude Other reports: 1 open, 2 kept, 1 removed, 1 withdrawn")
    expect becomes_true(3s, () => reasons(tab) == both)

    // A report that was kept stays so, whatever then becomes of its post.
    admin.send(Server.posts.take_down(bikes, 3, :remove))
    ann.send(Server.posts.take_down(bees, 1, :withdraw))
    tab.reload()
    expect reasons(tab) == both
  })
}

test "each reporter has their own line, which follows a removal from the thread's screen" {
  play(() => {
    (ann, bo, cy, di) = (joined("ann"), joined("bo"), joined("cy"), joined("di"))
    id = thread_by([ann, di])
    bo.send(reporting(id, 1, reason: "Rude"))
    cy.send(reporting(id, 1, reason: "Untrue"))
    bo.send(reporting(id, 2, reason: "Spam"))
    tab = signed_in("admin").open_tab("/queue")
    expect reasons(tab)
      == ["bo: Rude Other reports: 1 open", "cy: Untrue", "bo: Spam Other reports: 1 open"]

    mos_tab = invited("mo", :moderator).0.open_tab("/threads/{id}")
    mos_tab.click("Remove post 2")
    confirm_remove(mos_tab)
    expect becomes_true(
      3s,
      () => reasons(tab) == ["bo: Rude Other reports: 1 removed", "cy: Untrue"],
    )
  })
}

test "a report that Keep didn't reach still counts as open" {
  play(() => {
    (ann, bo, cy) = (joined("ann"), joined("bo"), joined("cy"))
    id = thread_by([ann, ann])
    for number in [1, 2] { bo.send(reporting(id, number, reason: "Rude")) }
    tab = signed_in("admin").open_tab("/queue")
    tab.set_network(:late_request(2s))
    tab.click("Keep post 1 in Bike lanes")
    for number in [1, 2] { cy.send(reporting(id, number, reason: "Untrue")) }
    wait(10s)
    expect tab.texts(css(".item h2")) == [2, 1].map(number => "Post {number} by ann was reported")
    expect tab.texts(css(".item:first-child li"))
      == ["bo: Rude Other reports: 1 kept", "cy: Untrue Other reports: 1 open"]
    expect tab.texts(css(".item:last-child li")) == ["cy: Untrue Other reports: 1 open"]
  })
}

test "asks for room aren't counted, and have no line" {
  play(() => {
    (ann, (bo, bo_id), (mo, _)) = (joined("ann"), invited("bo"), invited("mo", :moderator))
    ids = List.filled_by(2, _ => thread_by([bo, bo, bo]))
    for id in ids { bo.send(asking(id)) }
    mo.send(Server.queue.decline(ids[0], 3, bo_id))
    bo.send(reporting(thread_by([ann]), 1, reason: "Rude"))
    tab = signed_in("admin").open_tab("/queue")
    expect tab.texts(css(".item h2")) == ["bo asks for room", "Post 1 by ann was reported"]
    expect reasons(tab) == ["bo: Rude"] and not tab.screen().contains("Other reports")
  })
}

test "the line counts other days and pages, unlisted threads and a disabled member's reports" {
  play(() => {
    (ann, (bo, bo_id), admin) = (joined("ann"), invited("bo"), signed_in("admin"))
    ids = List.filled_by(25, _ => thread_by([ann]))
    for i, id in ids {
      if i == 20 { wait(24h) }
      bo.send(reporting(id, 1, reason: "Rude"))
    }

    if each(false, true) {
      for id in ids { admin.send(Server.moderation.set_unlisted(id, true)) }
      admin.send(Server.people.set_disabled(bo_id, true))
      kill()
      start([])
    }

    tab = admin.open_tab("/queue")
    expect queue_link(tab) == "Queue 25"
    expect reasons(tab) == List<Text>.filled(20, "bo: Rude Other reports: 24 open")
    tab.click("Next page")
    expect reasons(tab) == List<Text>.filled(5, "bo: Rude Other reports: 24 open")
  })
}

test "a moderator's line leaves out reports on their own posts, whatever their state" {
  play(() => {
    (ann, (bo, bo_id), (mo, _)) = (joined("ann"), invited("bo"), invited("mo", :moderator))
    (id, admin) = (thread_by([mo, mo, mo]), signed_in("admin"))
    for number in [1, 2, 3] { bo.send(reporting(id, number)) }
    admin.send(Server.queue.keep(id, 1, [bo_id]))
    admin.send(Server.queue.remove(id, 2, [bo_id]))
    mo.send(Server.posts.take_down(id, 3, :withdraw))
    other = thread_by([ann, mo])
    for number in [1, 2] { bo.send(reporting(other, number, reason: "Rude")) }
    expect reasons(mo.open_tab("/queue")) == ["bo: Rude"]
    expect reasons(admin.open_tab("/queue"))
      == List<Text>.filled(2, "bo: Rude Other reports: 1 open, 1 kept, 1 removed, 1 withdrawn")
  })
}

test "Remove goes through even if the line changes while it's being confirmed" {
  play(() => {
    (ann, bo) = (joined("ann"), joined("bo"))
    id = thread_by([ann, ann])
    bo.send(reporting(id, 1))
    tab = signed_in("admin").open_tab("/queue")
    tab.click("Remove post 1 in Bike lanes")
    bo.send(reporting(id, 2))
    expect becomes_true(3s, () => tab.count(css(".reasons small")) == 2)
    confirm_remove(tab)
    expect states_of(bo) == [:open, :removed]
  })
}

test "on a phone the line wraps, and keeps each count beside its state" {
  set_time_limit(2m)
  play(() => {
    (ann, (bo, bo_id), admin) = (joined("ann"), invited("bo"), signed_in("admin"))
    ids = List.filled_by(5, _ => thread_by([ann]))
    for id in ids { bo.send(reporting(id, 1)) }
    admin.send(Server.queue.keep(ids[0], 1, [bo_id]))
    admin.send(Server.queue.remove(ids[1], 1, [bo_id]))
    ann.send(Server.posts.take_down(ids[2], 1, :withdraw))
    tab = admin.open_tab("/queue")
    tab.resize(320, 700)
    counts = tab.bounding_boxes(css(".item:first-child .others span"))
    expect counts.size == 4 and counts[0].y < counts[3].y
    expect counts.all(box => box.height < 25.0 and box.x + box.width <= 320.0)
  })
}
