import test_tabs { css, open_tab }
import server/scenarios { becomes_true, wait }
import ../account { joined, sign_in_by_form, signed_in }
import ../main { play }
import ../moderation { changing_share }
import ../posts { replying }
import ../threads { thread_by }
import ./tab_helpers { post_reply }

with scenarios, test_tabs

test "a member is warned before their last turn, and then told what frees them" {
  play(() => {
    (ann, bo) = (joined("ann"), joined("bo"))
    tab = ann.open_tab("/threads/{thread_by([ann, bo])}")
    expect tab.texts(css(".standing"))
      == ["You have 1 of the last ten posts, and the share here is 3."]
    post_reply(tab, "Second")
    expect tab.has_text(
      css(".standing"),
      "After this reply you'll wait for 7 more posts from others",
    )

    wait(90s)
    post_reply(tab, "Third")
    expect tab.has_text(css(".standing"), "You have 3 of the last ten posts")
    expect tab.texts(css(".ways strong")) == ["7 more posts from others", "Mar 2, 2027, 9:02 AM"]
    expect tab.is_disabled("Post reply")
  })
}

test "the wait counts down as others speak, and a draft written meanwhile can then be posted" {
  play(() => {
    (ann, bo, cy, di) = (joined("ann"), joined("bo"), joined("cy"), joined("di"))
    id = thread_by([bo, ann, bo, cy, ann, cy, bo, cy, ann, di])
    tab = ann.open_tab("/threads/{id}")
    tab.type("Your reply", "Worth the wait")
    expect tab.has_text(css(".strip"), "You can post after 2 more posts from others")
    expect tab.texts(css(".must-pass .tile")) == ["bo", "You"]

    _ = di.send(replying(id))
    expect becomes_true(3s, () => tab.is_visible("1 more post from others"))
    expect tab.texts(css(".must-pass .tile")) == ["You"] and tab.is_disabled("Post reply")

    _ = di.send(replying(id))
    expect becomes_true(3s, () => tab.is_enabled("Post reply"))
    expect tab.count(css(".must-pass")) == 0
    wait(1s)
    tab.click("Post reply")
    expect tab.has_text(css("#post-13"), "Worth the wait")
  })
}

test "an open page frees them by itself when the day is up" {
  play(() => {
    ann = joined("ann")
    id = thread_by([ann, ann, ann])
    wait(24h - 20s)
    tab = ann.open_tab("/threads/{id}")
    expect tab.count(css(".must-pass")) == 8
    wait(15s)
    expect tab.is_disabled("Post reply")
    expect becomes_true(10s, () => tab.is_enabled("Post reply"))
  })
}

test "of two windows that both offer the last turn, the slower is refused and keeps its words" {
  play(() => {
    ann = joined("ann")
    address = "/threads/{thread_by([ann, ann])}"
    (laptop, phone) = (ann.open_tab(address), ann.open_tab(address, browser: "phone"))
    phone.set_network(:late_request(2s))
    post_reply(phone, "From the phone")
    post_reply(laptop, "From the laptop")
    expect becomes_true(10s, () => phone.has_text(css("form"), "That wasn't posted"))
    expect phone.value("Your reply") == "From the phone"
    expect laptop.texts(css(".words")) == ["Post 1", "Post 2", "From the laptop"]
  })
}

test "a withdrawn post loses its words, but stays in the strip and buys no turn" {
  play(() => {
    ann = joined("ann")
    tab = ann.open_tab("/threads/{thread_by([ann, ann, ann])}")
    tab.click("Withdraw post 2")
    tab.click("Cancel")
    tab.click("Withdraw post 3")
    tab.click(css("dialog button", text: "Withdraw"))
    expect tab.texts(css(".words"))
      == ["Post 1", "Post 2", "Withdrawn by its author. It still counts as a turn."]
    expect tab.is_visible("Post 3 by ann, taken down but still counted")
    expect tab.is_visible("8 more posts from others") and tab.is_disabled("Post reply")
  })
}

test "people are told when everyone in the strip is waiting, if there are two or more of them" {
  play(() => {
    (ann, bo) = (joined("ann"), joined("bo"))
    id = thread_by([ann, ann, ann])
    tab = ann.open_tab("/threads/{id}")
    for _ in 0..3 {
      expect tab.texts(css(".waiting h2")) == ["Time to let others speak"]
      _ = bo.send(replying(id))
      wait(3s)
    }

    expect tab.texts(css(".waiting h2")) == ["Everyone here is waiting"]
    _ = joined("cy").send(replying(id))
    expect becomes_true(3s, () => tab.texts(css(".waiting h2")) == ["Time to let others speak"])
  })
}

test "at a share of one, a single post means waiting for all ten places to slide off" {
  play(() => {
    (ann, bo) = (joined("ann"), joined("bo"))
    id = thread_by([ann])
    _ = signed_in("admin").send(changing_share(id, 3, 1))
    tab = ann.open_tab("/threads/{id}")
    expect tab.texts(css(".ways strong"))[0] == "10 more posts from others"
    expect tab.count(css(".must-pass")) == 10
    expect bo.open_tab("/threads/{id}").texts(css(".standing strong"))
      == ["After this reply you'll wait for 10 more posts from others, or a day."]
  })
}

test "the steps in README.md lead to a wait" {
  play(() => {
    tab = open_tab("/")
    sign_in_by_form(tab, "admin", "a-password")
    tab.click("Start a thread")
    tab.type("Title", "Bike lanes")
    tab.type("Opening post", "Do we need one?")
    tab.click("Start thread")
    post_reply(tab, "I think so.")
    expect tab.texts(css(".standing strong"))
      == ["After this reply you'll wait for 8 more posts from others, or a day."]
    post_reply(tab, "And another thing.")
    expect tab.is_visible("Time to let others speak") and tab.is_disabled("Post reply")
    expect tab.texts(css(".ways strong")) == ["8 more posts from others", "Mar 2, 2027, 9:01 AM"]
  })
}
