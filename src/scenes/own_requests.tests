import test_tabs { css }
import server/scenarios { wait }
import ../account { joined, signed_in }
import ../main { play }
import ../posts
import ../requests { reporting, states_of }
import ../threads { thread_by }

with scenarios, test_tabs

test "a member's list has each request's link, date and state, and no reason or post's words" {
  play(() => {
    (ann, bo) = (joined("ann"), joined("bo"))
    id = thread_by([ann, ann, ann])
    tab = bo.open_tab("/")
    tab.click("Your requests")
    expect tab.is_visible("You haven't made any requests.")
    for number in [2, 3, 1] {
      bo.send(reporting(id, number, reason: "Unkind"))
      wait(1m)
    }

    ann.send(Server.posts.take_down(id, 2, :withdraw))
    signed_in("admin").send(Server.posts.take_down(id, 3, :remove))
    wait(3s)
    expect tab.texts(css("tbody a")) == [1, 3, 2].map(n => "Reported post {n} in “Bike lanes”")
    expect tab.texts(css("tbody time")) == [2, 1, 0].map(n => "Mar 1, 2027, 9:0{n} AM")
    expect tab.texts(css("tbody .badge")) == ["Open", "Removed", "Withdrawn"]
    expect tab.attribute("Reported post 3 in “Bike lanes”", "href") == "/threads/{id}?page=1#post-3"
    expect not ["Unkind", "Post 1"].any(words => tab.received_text().contains(words))
    expect states_of(ann).is_empty()
  })
}

test "a member's list has 20 to a page" {
  play(() => {
    (ann, bo) = (joined("ann"), joined("bo"))
    for number in 1..=22 {
      if number == 21 { wait(24h) }
      bo.send(reporting(thread_by([ann], "{number}"), 1))
    }

    tab = bo.open_tab("/requests")
    expect tab.texts(css("tbody bdi")) == List.filled_by(20, i => "{22 - i}")
    tab.click("Next page")
    expect tab.texts(css("tbody bdi")) == ["2", "1"]
  })
}
