import json
import tasks
import test_tabs { css }
import server/scenarios { becomes_true, kill, move_clock, start, wait }
import ../account { joined, signed_in }
import ../main { play }
import ../moderation { changing_share }
import ../people { invited }
import ../posts { is_held, replying }
import ../requests { already_asked, asking, reporting, states_of }
import ../threads { thread_by }

with scenarios, test_tabs

test "someone who is waiting asks for room, and their draft and their wait stay as they were" {
  play(() => {
    ann = joined("ann")
    id = thread_by([ann, ann, ann])
    tab = ann.open_tab("/threads/{id}")
    tab.type("Your reply", "One more thing")
    tab.click("Ask a moderator for room")
    tab.click("Send")
    expect tab.texts(css(".asking")) == ["You've asked a moderator for room."]
    expect tab.count(css("dialog")) == 0 and tab.value("Your reply") == "One more thing"
    expect tab.is_visible("8 more posts from others")

    tab.click("Your requests")
    expect tab.texts(css("tbody .badge")) == ["Open"]
    expect tab.attribute("Asked for room in “Bike lanes”", "href") == "/threads/{id}?page=1#post-3"
  })
}

test "an ask needs a wait, and takes a note of up to 300 characters" {
  play(() => {
    (ann, cy) = (joined("ann"), joined("cy"))
    id = thread_by([ann, ann, ann, cy])
    expect cy.send(asking(id)) fails e and e.message == "You aren't waiting in this thread."
    expect not cy.open_tab("/threads/{id}").is_visible("Ask a moderator for room")
    expect ann.send(asking("nowhere")) fails e and e.message == "There's no such thread."
    too_long = json.fill(`{"thread_id": ?, "note": ?}`, id, "🐢".repeat(301))
    expect ann.post("/_calls/requests/ask", too_long).contains("Keep the note to 300 characters.")
    ann.send(asking(id, note: "🐢".repeat(300)))
    expect ann.send(asking(id)) fails e and e.message == already_asked
  })
}

test "a decision gives room only to those whose wait it ends" {
  play(() => {
    ((ann, ann_id), bo, admin) = (invited("ann"), joined("bo"), signed_in("admin"))
    id = thread_by([ann, bo, ann, bo, ann])
    _ = admin.send(changing_share(id, 3, 2))
    for asker in [ann, bo] { asker.send(asking(id)) }
    _ = admin.send(changing_share(id, 2, 1))
    admin.send(Server.moderation.set_unlisted(id, true))
    expect [ann, bo].flat_map(states_of) == [:open, :open]
    _ = admin.send(changing_share(id, 1, 3))
    expect [ann, bo].flat_map(states_of) == [:open, :room_given]

    admin.send(Server.moderation.exempt(id, ann_id))
    admin.send(Server.moderation.end_exemption(id, ann_id))
    tab = ann.open_tab("/threads/{id}")
    expect tab.is_visible("You can ask for room again after your next post here.")
    tab.close()
    wait(24h)
    expect [ann, bo].flat_map(states_of) == [:room_given, :room_given]
  })
}

test "a wait that the day has ended isn't put down to a later decision" {
  play(() => {
    ann = joined("ann")
    id = thread_by([ann, ann, ann])
    ann.send(asking(id))
    wait(24h - 10s)
    tab = ann.open_tab("/requests")
    expect tab.texts(css("tbody .badge")) == ["Open"]
    expect becomes_true(15s, () => tab.texts(css("tbody .badge")) == ["Wait ended"])
    _ = signed_in("admin").send(changing_share(id, 3, 9))
    expect states_of(ann) == [:wait_ended]
  })
}

test "an ask that races with the post that would free its sender is never left open" {
  play(() => {
    (ann, bo, cy, di) = (joined("ann"), joined("bo"), joined("cy"), joined("di"))
    id = thread_by([ann, ann, ann, bo, cy, di, bo, cy, di, bo])
    simulate(only: [], () => {
      (asked, _) = tasks.all(() => ann.post_call(asking(id)), () => cy.send(replying(id)))
      expect states_of(ann) == (if asked.status() == 200 { [:wait_ended] } else { [] })
    })
  })
}

test "an ask ends with its wait, even if that comes sooner because the clock was set back" {
  play(() => {
    (ann, others) = (joined("ann"), ["bo", "cy", "di", "ed"].map(name => joined(name)))
    id = thread_by([ann])
    move_clock(-10h)
    for _ in 0..2 { _ = ann.send(replying(id)) }
    _ = signed_in("admin").send(changing_share(id, 3, 2))
    ann.send(asking(id))
    for i in 0..8 { _ = others[i % 4].send(replying(id)) }
    expect states_of(ann) == [:open] and is_held(ann, id)
    move_clock(24h)
    expect states_of(ann) == [:wait_ended] and not is_held(ann, id)
  })
}

test "someone who has used the day's requests can't ask either, but can still reply" {
  play(() => {
    (ann, bo) = (joined("ann"), joined("bo"))
    (ids, full) = (List.filled_by(21, _ => thread_by([ann])), thread_by([bo, bo, bo]))
    is_ask_first = each(false, true)
    if is_ask_first { bo.send(asking(thread_by([bo, bo, bo]))) }
    for id in ids[..if is_ask_first { 19 } else { 20 }] { bo.send(reporting(id, 1)) }
    kill()
    start([])
    for request in [reporting(ids[20], 1), asking(full)] {
      expect bo.send(request) fails e
        and e.message.ends_with("20 requests a day. It starts again in 15 hours.")
    }

    expect bo.send(replying(ids[0])) == 2
    wait(15h)
    bo.send(reporting(ids[20], 1))
    bo.send(asking(full))
  })
}

test "an ask and its wait go on while the asker is disabled" {
  play(() => {
    ((ann, ann_id), admin) = (invited("ann"), signed_in("admin"))
    id = thread_by([ann, ann, ann])
    ann.send(asking(id))
    tab = ann.open_tab("/threads/{id}")
    [_, until] = tab.texts(css(".ways strong")) else never
    tab.close()

    admin.send(Server.people.set_disabled(ann_id, true))
    wait(1h)
    _ = joined("bo").send(replying(id))
    office = admin.open_tab("/queue")
    expect office.texts(css(".wait")) == ["Waiting for 7 more posts from others, or until {until}."]

    for target in ["People", "Change ann@example.com", "Enable"] { office.click(target) }
    again = signed_in("ann").open_tab("/threads/{id}", browser: "phone")
    expect again.texts(css(".ways strong")) == ["7 more posts from others", until]
    expect again.texts(css(".asking")) == ["You've asked a moderator for room."]
  })
}

test "the strip and an ask link to each post's own page" {
  play(() => {
    ((eve, eve_id), ann, admin) = (invited("eve"), joined("ann"), signed_in("admin"))
    id = thread_by([eve])
    admin.send(Server.moderation.exempt(id, eve_id))
    for number in 2..=27 {
      _ = (if number is 24..=26 { ann } else { eve }).send(replying(id))
    }

    tab = ann.open_tab("/threads/{id}")
    expect tab.texts(css(".ways strong"))[0] == "7 more posts from others"
    expect tab.attribute("Post 25 by ann", "href") == "/threads/{id}?page=1#post-25"
    latest = "/threads/{id}?page=2#post-26"
    expect tab.attribute("Post 26 by ann", "href") == latest

    ann.send(asking(id))
    tab.click("Your requests")
    expect tab.attribute("Asked for room in “Bike lanes”", "href") == latest
    expect admin.open_tab("/queue").attribute("Bike lanes", "href") == latest
  })
}
