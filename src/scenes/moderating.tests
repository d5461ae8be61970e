import calls { Edit }
import test_tabs { css }
import server/scenarios { anonymous, becomes_true, checkpoint, wait }
import ../account { joined, mailed_code, signed_in }
import ../main { play }
import ../moderation { changing_share }
import ../people { invited }
import ../requests { reporting }
import ../reset
import ../room
import ../threads { thread_by }
import ./tab_helpers { confirm_remove }

with scenarios, test_tabs

test "a moderator sees whom a share would hold back, and then sets it" {
  play(() => {
    (ann, bo, cy) = (joined("ann"), joined("bo"), joined("cy"))
    address = "/threads/{thread_by([ann, bo, ann, cy, bo, ann])}"
    (tab, anns_tab) = (invited("mo", :moderator).0.open_tab(address), ann.open_tab(address))
    expect not anns_tab.is_visible("Moderate")
    tab.click("Moderate")
    tab.type("Share", "2")
    expect tab.is_visible("At this share, ann and bo would be waiting now.")
    tab.type("Share", "4")
    expect tab.is_visible("At this share, nobody would be waiting now.")
    expect anns_tab.is_disabled("Post reply")

    tab.click("Set share")
    expect becomes_true(3s, () => anns_tab.is_enabled("Post reply"))
    expect anns_tab.is_visible("Share: 4 of 10 each")
    expect anns_tab.has_text(css(".house-rules"), "Anyone who has 4 of the last ten posts")
    expect anns_tab.texts(css(".log span")) == ["mo set the share to 4 of 10."]
  })
}

test "a moderator exempts someone, and later ends that" {
  play(() => {
    eve = joined("eve")
    address = "/threads/{thread_by([eve, eve, eve])}"
    (tab, eves_tab) = (invited("mo", :moderator).0.open_tab(address), eve.open_tab(address))
    tab.click("Moderate")
    tab.type("Exempt someone", "EVE")
    tab.press("enter")
    expect becomes_true(3s, () => eves_tab.is_enabled("Post reply"))
    expect eves_tab.is_visible("You're here to answer questions, so you never wait in this thread.")
    expect eves_tab.is_visible("Here to answer questions, with no wait: eve")
    expect eves_tab.texts(css(".voices .badge")) == ["Answering"]
    expect tab.is_visible("At this share, nobody would be waiting now.")

    wait(1s)
    tab.click("End exemption for eve")
    expect becomes_true(3s, () => eves_tab.is_disabled("Post reply"))
  })
}

test "a moderator doesn't overwrite another's share unawares" {
  play(() => {
    admin = signed_in("admin")
    id = thread_by([admin])
    tab = invited("mo", :moderator).0.open_tab("/threads/{id}")
    tab.click("Moderate")
    tab.type("Share", "2")
    _ = admin.send(changing_share(id, 3, 6))
    wait(3s)
    tab.click("Set share")
    expect tab.has_text(css("dialog"), "while you were editing")
    expect admin.send(Server.room.of(id)).share == 6
  })
}

test "a moderator renames a thread and removes a post" {
  play(() => {
    tab = invited("mo", :moderator).0.open_tab("/threads/{thread_by([joined("ann")])}")
    tab.click("Moderate")
    tab.type("Thread title", "Cycle paths")
    tab.click("Rename")
    tab.click("Close")
    wait(2h)
    tab.click("Remove post 1")
    confirm_remove(tab)
    expect tab.texts(css("h1")) == ["Cycle paths"]
    expect tab.texts(css(".words")) == ["Removed by a moderator. It still counts as a turn."]
    expect tab.texts(css(".log span"))
      == ["mo removed post 1 by ann.", "mo renamed the thread “Cycle paths”."]
    expect tab.texts(css(".log time")) == ["Mar 1, 2027, 11:00 AM", "Mar 1, 2027, 9:00 AM"]
  })
}

test "an exempt person's invitation can be sent again or disabled, but not withdrawn" {
  play(() => {
    admin = signed_in("admin")
    id = thread_by([admin])
    admin.send(Server.people.invite("Eve ", "eve@example.com", :member))
    eve_id = admin.send(Server.people.list())[1].id
    admin.send(Server.moderation.exempt(id, eve_id))
    wait(15m)
    since = checkpoint()
    admin.send(Server.people.invite("Eve", "eve@example.com", :member))
    accepting = Server.reset.set_password(mailed_code("eve", since), "a-password")

    tab = admin.open_tab("/people")
    tab.click("Change eve@example.com")
    tab.click("Withdraw invitation")
    expect tab.screen().contains("A thread's record has them as “Eve”")
    tab.click("Change eve@example.com")
    tab.click("Disable")
    expect anonymous().send(accepting) fails e and e.kind is :invalid
    tab.visit("/threads/{id}")
    expect tab.is_visible("Admin exempted Eve to answer questions.")
  })
}

test "a new title reaches open lists of requests, and a search finds only that one" {
  play(() => {
    (bo, admin) = (joined("bo"), signed_in("admin"))
    id = thread_by([joined("ann")])
    bo.send(reporting(id, 1))
    (bos_tab, queue_tab) = (bo.open_tab("/requests"), admin.open_tab("/queue"))
    _ = admin.send(Server.moderation.rename(id, Edit.of("Bike lanes", "Cycle paths")))
    wait(3s)
    expect bos_tab.texts(css("tbody a")) == ["Reported post 1 in “Cycle paths”"]
    expect queue_tab.texts(css(".item a")) == ["Cycle paths"]

    bos_tab.click("Threads")
    bos_tab.type("Search titles", "cycle")
    expect bos_tab.texts(css(".threads h2")) == ["Cycle paths"]
    bos_tab.type("Search titles", "bike")
    expect bos_tab.is_visible("No title here has those words.")
  })
}
