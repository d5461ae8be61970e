// Reads back the screens of the forum in neighbors.tests, whose posts are 17 minutes apart, and
// whose busiest thread has a share of four, an exemption and a withdrawn post.
import test_tabs { css }
import server/scenarios { becomes_true }
import ../main { play }
import ../neighbors { neighbors }
import ./tab_helpers { post_reply }

with scenarios, test_tabs

test "each post has its own time, and its author's color in the strip" {
  play(() => {
    forum = neighbors()
    tab = forum.theo.open_tab("/threads/{forum.mill_road}")
    expect tab.texts(css("hgroup p")) == ["Started by Theo Brandt · 2 hours ago · 9 posts"]
    expect tab.texts(css(".when"))[6..]
      == ["#7 · 34 minutes ago", "#8 · 17 minutes ago", "#9 · now"]
    expect tab.name_of(css(".taken-down")) == "Post 4 by Theo Brandt, taken down but still counted"

    // The strip's first place is empty, so post 5 is in its sixth.
    color = tab.attribute(css(".strip li:nth-child(6)"), "class") else never
    expect tab.count(css("#post-5 .{color}")) == 1 and tab.count(css(".post .{color}")) == 1
  })
}

test "the date of a post or a decision can be read without a mouse" {
  play(() => {
    forum = neighbors()
    tab = forum.theo.open_tab("/threads/{forum.mill_road}")
    tab.press_in("Answer post 1", "shift+tab")
    expect becomes_true(2s, () => tab.texts(css("[role=tooltip]")) == ["Mar 2, 2027, 4:59 PM"])
    expect tab.texts(css(".log time")) == ["Mar 2, 2027, 6:07 PM", "Mar 2, 2027, 4:59 PM"]
  })
}

test "the warning and the bars go by the thread's own share" {
  play(() => {
    forum = neighbors()
    tab = forum.maya.open_tab("/threads/{forum.mill_road}")
    expect tab.attribute(css(".voices li:first-child .limit"), "style")?.contains("40%") == true
    post_reply(tab, "Anyone?")
    expect tab.texts(css(".standing"))
      == ["You have 2 of the last ten posts, and the share here is 4."]
    post_reply(tab, "Anyone at all?")
    expect tab.has_text(css(".standing"), "After this reply you'll wait for 6 more posts")
  })
}

test "the list shows each thread's age, and where the reader is exempt" {
  play(() => {
    tab = neighbors().priya.open_tab("/")
    expect tab.texts(css(".latest time")) == ["now", "2 hours ago", "1 day ago"]
    expect tab.texts(css(".badge.success")) == ["You're answering"]
    expect tab.count(css(".threads li:first-child .taken-down")) == 1
  })
}

test "someone who is already exempt isn't offered again" {
  play(() => {
    forum = neighbors()
    tab = forum.maya.open_tab("/threads/{forum.mill_road}")
    tab.click("Moderate")
    tab.type("Exempt someone", "ya")
    expect tab.texts(css("[role=option]")) == ["Maya Lindqvist maya@example.com"]
  })
}

test "a moderator sees everyone's role, and can change only the members" {
  play(() => {
    tab = neighbors().maya.open_tab("/people")
    expect tab.texts(css("tbody td:nth-child(3)"))
      == ["Admin", "Member", "Moderator", "Member", "Member", "Member"]
    expect tab.is_visible("Change june@example.com") and tab.count(css("tbody button")) == 4
  })
}
