import test_tabs { css }
import server/scenarios { becomes_true }
import ../account { joined }
import ../main { play }
import ../posts { replying }
import ../threads { thread_by }

with scenarios, test_tabs

test "the strip has just the last ten posts, and its key puts the loudest first" {
  play(() => {
    (ann, bo, cy, di, ed) = (joined("ann"), joined("bo"), joined("cy"), joined("di"), joined("ed"))
    id = thread_by([joined("flo"), ann, ann, bo, cy, di, cy, ed, di, bo, cy, ed])
    tab = bo.open_tab("/threads/{id}")
    expect tab.texts(css(".tile"))
      == ["ann", "You", "cy", "di", "cy", "ed", "di", "You", "cy", "ed"]
    expect tab.is_visible("Share: 3 of 10 each") and tab.count(css(".vacant")) == 0
    expect tab.attribute("Post 3 by ann", "href") == "/threads/{id}?page=1#post-3"

    expect tab.texts(css(".voices .name")) == ["cy", "bo (you)", "di", "ed", "ann"]
    expect tab.texts(css(".voices .count")) == [3, 2, 2, 2, 1].map(n => "{n} of 10")
    expect tab.texts(css(".voices .badge")) == ["Waiting"]
    expect tab.has_text(css(".voices li:first-child"), "Waiting")
    expect tab.attribute(css(".voices li:last-child .fill"), "style")?.contains("10%") == true
    expect tab.attribute(css(".voices li:last-child .limit"), "style")?.contains("30%") == true
  })
}

test "a young thread's empty places fill as posts arrive, each in its author's color" {
  play(() => {
    (ann, bo) = (joined("ann"), joined("bo"))
    id = thread_by([ann, bo])
    tab = bo.open_tab("/threads/{id}")
    expect tab.count(css(".vacant")) == 8
    _ = ann.send(replying(id))
    expect becomes_true(3s, () => tab.texts(css(".tile")) == ["ann", "You", "ann"])
    expect tab.count(css(".vacant")) == 7

    colors = [8, 9, 10].map(n => tab.attribute(css(".strip li:nth-child({n})"), "class"))
    expect colors[0] == colors[2] and colors[0] != colors[1]
    expect tab.attribute(css(".voices li:first-child"), "class") == colors[0]
  })
}
