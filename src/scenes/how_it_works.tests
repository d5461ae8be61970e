// The demonstration on this screen is tried in playground.tests.
import test_tabs { css }
import server/scenarios
import ../account { joined }
import ../main { play }

with scenarios, test_tabs

test "How it works explains both requests, and leads to the reader's own" {
  play(() => {
    tab = joined("ann").open_tab("/how-it-works")
    expect tab.is_visible("You can ask for room") and tab.is_visible("You can report a post")
    tab.click("your list")
    expect tab.texts(css("h1")) == ["Your requests"]
  })
}
