import test_tabs { css, open_tab }
import server/scenarios
import ../account { joined }
import ../main { play }

test "visitors and members can try slow mode out" with scenarios, test_tabs {
  play(() => {
    tab = if each(true, false) { open_tab("/") } else { joined("ann").open_tab("/how-it-works") }
    free = "Free to post"
    tab.click("Post as Ann")
    expect tab.texts(css(".cast small")) == ["Waits for 3 posts", free, free, free]
    for name in ["Dev", "Bo", "Cal"] { tab.click("Post as {name}") }
    expect tab.texts(css(".cast small")) == [free, free, "Waits for 1 post", "Waits for 3 posts"]
    tab.click("Let a day pass")
    expect tab.is_enabled("Post as Dev")
  })
}

test "How it works explains both requests, and leads to the reader's own"
    with scenarios, test_tabs {
  play(() => {
    tab = joined("ann").open_tab("/how-it-works")
    expect tab.is_visible("You can ask for room") and tab.is_visible("You can report a post")
    tab.click("your list")
    expect tab.texts(css("h1")) == ["Your requests"]
  })
}
