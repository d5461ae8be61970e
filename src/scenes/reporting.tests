import json
import tasks
import test_tabs { css }
import server/scenarios { wait }
import ../account { joined }
import ../main { play }
import ../posts
import ../requests { reporting }
import ../threads { thread_by }

with scenarios, test_tabs

test "a member who is waiting reports a post, and is offered only those that they may report" {
  play(() => {
    (ann, bo) = (joined("ann"), joined("bo"))
    id = thread_by([ann, ann, ann, bo, bo, bo])
    ann.send(Server.posts.take_down(id, 2, :withdraw))
    tab = bo.open_tab("/threads/{id}")
    expect [1, 2, 3, 4].filter(number => tab.is_visible("Report post {number}")) == [1, 3]

    tab.click("Report post 3")
    tab.type("Reason", "x".repeat(301))
    tab.click("Send")
    expect tab.is_visible("Give a reason, in up to 300 characters.")
    tab.type("Reason", "It's rude.")
    tab.click("Send")
    expect tab.count(css("dialog")) == 0 and not tab.is_visible("Report post 3")
    expect tab.texts(css(".post .badge")) == ["You reported this"]
    expect tab.has_text(css("#post-3"), "You reported this")
  })
}

test "a report needs a reason, and someone else's post that has words and that they haven't reported" {
  play(() => {
    (ann, bo, di) = (joined("ann"), joined("bo"), joined("di"))
    id = thread_by([ann, ann])
    bo.send(reporting(id, 1))
    expect bo.send(reporting(id, 1)) fails e and e.message == "You've already reported that post."
    expect ann.send(reporting(id, 1)) fails e and e.message == "You can't report your own post."
    expect di.send(reporting(id, 3)) fails e and e.message == "There's no such post."
    for reason in ["", " \n\u{3000}", "🐢".repeat(301)] {
      sent = json.fill(`{"thread_id": ?, "number": 1, "reason": ?}`, id, reason)
      expect di.post("/_calls/requests/report", sent).contains("Give a reason")
    }

    di.send(reporting(id, 1, reason: "🐢".repeat(300)))
    ann.send(Server.posts.take_down(id, 2, :withdraw))
    expect di.send(reporting(id, 2)) fails e
      and e.message == "That post has already been taken down."
  })
}

test "of windows that race for the day's last request, one gets it, and midnight brings more" {
  play(() => {
    (ann, bo) = (joined("ann"), joined("bo"))
    ids = List.filled_by(22, _ => thread_by([ann]))
    for id in ids[..19] {
      bo.send(reporting(id, 1))
      expect bo.send(reporting(id, 1)) fails e and e.kind is :invalid
    }

    simulate(only: [], () => {
      expect tasks.map_index(2, i => bo.post_call(reporting(ids[19 + i], 1)).status()).sorted()
        == [200, 400]
    })

    wait(14h + 50m)  // A scene starts just after 09:00 UTC.
    expect bo.send(reporting(ids[21], 1)) fails e
      and e.message.ends_with("the limit of 20 requests a day. It starts again in 10 minutes.")
    wait(10m)
    bo.send(reporting(ids[21], 1))
  })
}
