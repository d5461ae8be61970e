import calls { Edit }
import tasks
import test_tabs { css }
import server/scenarios { becomes_true, wait }
import ../account { joined, signed_in }
import ../main { play }
import ../moderation { changing_share, record_of }
import ../people { invited }
import ../posts { replying }
import ../queue { is_refused_as_closed }
import ../requests { already_asked, asking, reporting, states_of }
import ../room
import ../threads { thread_by }
import ./tab_helpers { queue_link }

with scenarios, test_tabs

test "two who take even turns both ask, and one new share gives both of them room" {
  play(() => {
    (ann, bo, admin) = (joined("ann"), joined("bo"), signed_in("admin"))
    id = thread_by([ann, bo, ann, bo, ann, bo])
    (anns_tab, bos_tab) = (ann.open_tab("/threads/{id}"), bo.open_tab("/threads/{id}"))
    expect [anns_tab, bos_tab].all(it => it.is_visible("Everyone here is waiting"))
    tab = admin.open_tab("/queue")
    statuses =
      tasks.map_index(2, _ => ann.post_call(asking(id, note: "We're nearly done")).status())
    expect statuses.sorted() == [200, 400]
    expect becomes_true(3s, () => queue_link(tab) == "Queue 1")
    expect tab.texts(css(".words")) == ["We're nearly done"]
    expect tab.texts(css(".tile")) == ["ann", "bo", "ann", "bo", "ann", "bo"]
    expect tab.texts(css(".wait"))
      == ["Waiting for 5 more posts from others, or until Mar 2, 2027, 9:01 AM."]
    expect tab.is_visible("Everyone here is waiting")
    expect bo.send(Server.threads.heading(id)).post_count == 6 and record_of(bo, id).is_empty()
    expect bo.send(Server.queue.page(1)) fails e and e.kind is :forbidden

    bo.send(asking(id))
    wait(3s)
    expect tab.texts(css(".item h2")) == ["ann asks for room", "bo asks for room"]
    expect tab.count(css(".words")) == 1
    tab.click("Set share for ann in Bike lanes")
    expect tab.texts(css("[role=menuitem]")) == [4, 5, 6, 7, 8, 9, 10].map(n => "{n} of 10")
    tab.click("6 of 10")
    expect record_of(bo, id) == ["Admin set the share to 6 of 10."]
    expect [ann, bo].flat_map(states_of) == [:room_given, :room_given]
      and queue_link(tab) == "Queue"

    _ = admin.send(changing_share(id, 6, 3))
    wait(3s)
    expect anns_tab.is_visible("5 more posts from others")
      and bos_tab.is_visible("6 more posts from others")
    expect tab.is_visible("Nothing is waiting for you.")
    for asker in [ann, bo] {
      expect asker.send(asking(id)) fails e and e.message == already_asked
    }
  })
}

test "someone who is declined is told so, and can ask again only after their next post" {
  play(() => {
    ((ann, ann_id), bo, (mo, _)) = (invited("ann"), joined("bo"), invited("mo", :moderator))
    id = thread_by([ann, ann, ann, bo])
    tab = ann.open_tab("/threads/{id}")
    expect tab.is_visible("Time to let others speak")
    tab.click("Ask a moderator for room")
    tab.type("Note (optional)", "One more?")
    tab.click("Send")
    mos_tab = mo.open_tab("/queue")
    expect mos_tab.is_visible("One more?") and not mos_tab.is_visible("Everyone here is waiting")
    mos_tab.click("Decline ann in Bike lanes")
    expect becomes_true(3s, () => tab.is_visible("A moderator declined your request."))
    expect tab.is_visible("7 more posts from others") and record_of(ann, id).is_empty()
    ann.send(Server.posts.take_down(id, 3, :withdraw))
    expect ann.send(asking(id)) fails e and e.message == already_asked

    for open in [tab, mos_tab] { open.close() }
    wait(24h)
    _ = ann.send(replying(id))
    next_day = ann.open_tab("/threads/{id}")
    expect next_day.is_visible("7 more posts from others")
    expect next_day.texts(css(".asking")) == ["Ask a moderator for room"]
    ann.send(asking(id))
    expect is_refused_as_closed(mo, Server.queue.decline(id, 3, ann_id))
    next_day.click("Your requests")
    expect next_day.texts(css("tbody .badge")) == ["Open", "Declined"]
  })
}

test "an ask's wait counts down in the queue, and it goes with the post that ends that" {
  play(() => {
    (ann, others) = (joined("ann"), ["cy", "di", "ed"].map(name => joined(name)))
    id = thread_by([ann, ann, ann])
    ann.send(asking(id))
    tab = signed_in("admin").open_tab("/queue")
    for i in 0..7 { _ = others[i % 3].send(replying(id)) }
    expect becomes_true(3s, () => tab.has_text(css(".wait"), "Waiting for 1 more post from others"))
    _ = others[1].send(replying(id))
    expect becomes_true(3s, () => tab.count(css(".item")) == 0 and queue_link(tab) == "Queue")
    expect states_of(ann) == [:wait_ended]
  })
}

test "an ask leaves the queue when its day is up, and an old screen can't answer it" {
  play(() => {
    ((ann, ann_id), (mo, _)) = (invited("ann"), invited("mo", :moderator))
    id = thread_by([ann, ann, ann])
    wait(1h)
    ann.send(asking(id))
    wait(23h - 20s)
    tab = mo.open_tab("/queue")
    wait(15s)
    expect queue_link(tab) == "Queue 1" and states_of(ann) == [:open]
    expect becomes_true(10s, () => tab.count(css(".item")) == 0 and queue_link(tab) == "Queue")
    for has_posted in [false, true] {
      if has_posted { _ = ann.send(replying(id)) }
      expect is_refused_as_closed(mo, Server.queue.exempt(id, 3, ann_id))
      expect is_refused_as_closed(mo, Server.queue.decline(id, 3, ann_id))
      expect is_refused_as_closed(mo, Server.queue.set_share(id, 3, ann_id, Edit.of(3, 9)))
      expect states_of(ann) == [:wait_ended] and mo.send(Server.queue.size()) == 0
    }

    shown = ann.send(Server.room.of(id))
    expect shown.me.standing is :waiting(_)
      and shown.exempt.is_empty()
      and record_of(ann, id).is_empty()
  })
}

test "of an Exempt and a Decline at once, just one is refused" {
  play(() => {
    ((ann, ann_id), moderators) =
      (invited("ann"), [signed_in("admin"), invited("mo", :moderator).0])
    id = thread_by([ann])
    _ = moderators[0].send(changing_share(id, 3, 10))
    for _ in 0..9 { _ = ann.send(replying(id)) }
    ann.send(asking(id))
    expect moderators[0].send(Server.queue.page(1)).items[0].details is :ask(ask)
      and ask.freeing_shares.is_empty()

    answers = [Server.queue.exempt(id, 10, ann_id), Server.queue.decline(id, 10, ann_id)]
    simulate(only: [], () => {
      are_refused = tasks.map_index(2, i => is_refused_as_closed(moderators[i], answers[i]))
      (standing, record) = (ann.send(Server.room.of(id)).me.standing, record_of(ann, id))
      if are_refused == [false, true] {
        expect standing is :exempt and states_of(ann) == [:room_given]
        expect record[..record.size - 1] == ["Admin exempted ann to answer questions."]
      } else {
        expect are_refused == [true, false] and states_of(ann) == [:declined] and record.size == 1
        expect standing is :waiting(held) and held.posts_needed == 1
      }
    })
  })
}

test "a moderator answers their own ask, which is queued in its turn among the reports" {
  play(() => {
    ((mo, _), ann, bo) = (invited("mo", :moderator), joined("ann"), joined("bo"))
    (id, other) = (thread_by([mo, mo, mo], "Mine"), thread_by([ann, ann, ann], "Hers"))
    mo.send(Server.moderation.set_unlisted(id, true))
    bo.send(reporting(other, 3))
    ann.send(asking(other))
    mo.send(asking(id))
    bo.send(reporting(other, 1))
    bo.send(reporting(id, 3))
    tab = mo.open_tab("/queue")
    expect queue_link(tab) == "Queue 4"
    expect tab.texts(css(".item h2")) == [
      "Post 3 by ann was reported",
      "ann asks for room",
      "mo asks for room",
      "Post 1 by ann was reported",
    ]
    tab.click("Exempt mo in Mine")
    expect states_of(mo) == [:room_given]
      and record_of(mo, id)[0] == "mo exempted mo to answer questions."
  })
}

test "an answer is refused if its share wouldn't free the asker, is out of date or is for a report" {
  play(() => {
    ((ann, ann_id), (bo, bo_id), admin) = (invited("ann"), invited("bo"), signed_in("admin"))
    id = thread_by([ann, ann, ann])
    ann.send(asking(id))
    bo.send(reporting(id, 3))
    _ = admin.send(changing_share(id, 3, 1))
    expect admin.send(Server.queue.set_share(id, 3, ann_id, Edit.of(1, 3))) fails e
      and e.message == "That share wouldn't free them."
    for stale in [Server.queue.set_share(id, 3, ann_id, Edit.of(3, 4)), changing_share(id, 3, 4)] {
      expect admin.send(stale) fails e and e.message.contains("has changed since you saw it")
    }

    expect is_refused_as_closed(admin, Server.queue.decline(id, 3, bo_id))
    expect is_refused_as_closed(admin, Server.queue.keep(id, 3, [ann_id]))
    expect [ann, bo].flat_map(states_of) == [:open, :open] and record_of(ann, id).size == 1
  })
}

test "an ask that no share would free has only Exempt and Decline" {
  play(() => {
    (ann, admin) = (joined("ann"), signed_in("admin"))
    id = thread_by([ann])
    _ = admin.send(changing_share(id, 3, 10))
    for _ in 2..=10 { _ = ann.send(replying(id)) }
    expect ann.open_tab("/threads/{id}").texts(css(".ways strong"))[0] == "1 more post from others"
    ann.send(asking(id))
    expect admin.open_tab("/queue").texts(css(".item button")) == ["Exempt", "Decline"]
  })
}
