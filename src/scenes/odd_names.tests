import test_tabs { css }
import server/scenarios { start, wait }
import ../account { joined, signed_in }
import ../main { play }
import ../moderation
import ../people { invited }
import ../posts { replying }
import ../threads { starting, thread_by }

with scenarios, test_tabs

test "invisible characters don't hide someone in the strip, or garble the record" {
  play(() => {
    (typed, shown) = each(
      ("\u{200b} Bo", "Bo"),
      ("\u{202e}Bo", "Bo"),
      ("\u{3164}", "Unnamed"),
      ("\u{fffc}", "Unnamed"),
    )
    (bo, bo_id) = invited("bo", full_name: typed)
    id = thread_by([bo])
    signed_in("admin").send(Server.moderation.exempt(id, bo_id))
    tab = joined("ann").open_tab("/threads/{id}")
    expect tab.texts(css(".tile")) == [shown]
    expect tab.texts(css(".log span")) == ["Admin exempted {shown} to answer questions."]
  })
}

test "the strip doesn't show You Chen's posts as the reader's own" {
  play(() => {
    (ann, (chen, _)) = (joined("ann"), invited("chen", full_name: "You Chen"))
    tab = ann.open_tab("/threads/{thread_by([chen, ann, chen])}")
    expect tab.texts(css(".tile")) == ["“You”", "You", "“You”"]
  })
}

test "only the reader's tiles are outlined, whatever anyone else is called" {
  play(() => {
    name = each("You", "Y\u{43e}u", "Y\u{200d}ou", "\u{430}nn", "ann (you)")
    (ann, (other, _)) = (joined("ann"), invited("other", full_name: name))
    tab = ann.open_tab("/threads/{thread_by([other, ann, other])}")
    expect tab.count(css(".tile.mine")) == 1 and tab.name_of(css(".tile.mine")) == "Post 2 by ann"
  })
}

test "only the reader's tiles are outlined, even if someone has the very same name" {
  play(() => {
    start(["ADMIN_EMAIL=other@example.com"])
    (admin, other) = (signed_in("admin"), signed_in("other"))
    tab = admin.open_tab("/threads/{thread_by([other, admin, other])}")
    expect tab.count(css(".tile.mine")) == 1 and tab.name_of(css(".tile.mine")) == "Post 2 by Admin"
  })
}

// A number that has jumped over the name stretches the box of the words that it belongs with.
test "a name in Hebrew doesn't change places with the number after it" {
  set_time_limit(2m)
  play(() => {
    (ann, (sara, _)) = (joined("ann"), invited("sara", full_name: "שרה כהן"))
    id = sara.send(starting("Apples", "300 apples"))
    _ = sara.send(replying(id, "Ripe ones", answers: 1))
    _ = sara.send(replying(id, answers: 2))
    _ = thread_by([ann])
    wait(2h)

    tab = ann.open_tab("/")
    [usual, listed] = tab.bounding_boxes(css(".latest time")) else never
    tab.click("Apples")
    [before_number, before_word] = tab.bounding_boxes(css(".excerpt strong")) else never
    expect (listed.width - usual.width).abs() < 1.0
    expect (before_number.width - before_word.width).abs() < 1.0

    in_heading = tab.bounding_box(css("hgroup time"))
    tab.click("Threads")
    tab.click("Bike lanes")
    expect (in_heading.width - tab.bounding_box(css("hgroup time")).width).abs() < 1.0
  })
}
