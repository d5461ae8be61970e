import random
import test_tabs { BrowserTab, css, open_tab }
import server/scenarios
import ../account { joined }
import ../main { play }

test "visitors and members can try slow mode out" with scenarios, test_tabs {
  play(() => {
    tab = if each(true, false) { open_tab("/") } else { joined("ann").open_tab("/how-it-works") }
    free = "Free to post"
    tab.click("Post as Ann")
    expect tab.texts(css(".cast small")) == ["Waits for 3 posts", free, free, free]
    for name in ["Dev", "Bo", "Cal"] { tab.click("Post as {name}") }
    expect tab.texts(css(".cast small")) == [free, free, "Waits for 1 post", "Waits for 3 posts"]
    tab.click("Let a day pass")
    expect tab.is_enabled("Post as Dev")
  })
}

// Returns the voice class of each match, or "" if it has none. They have to be all of one parent's.
fn colors_of(tab: BrowserTab, selector: Str) -> List<Text> {
  List.filled_by(tab.count(css(selector)), i => {
    classes = tab.attribute(css("{selector}:nth-child({i + 1})"), "class") else never
    Text(classes.words().list().first_where(it => it.starts_with("voice-")) else "")
  })
}

test "Dev's tiles keep his color once Bo has left the strip" with scenarios, test_tabs {
  play(() => {
    tab = if each(true, false) { open_tab("/") } else { joined("ann").open_tab("/how-it-works") }
    buttons = colors_of(tab, ".person")
    [ann, _, cal, dev] = buttons else never
    for name in ["Ann", "Cal", "Dev"] { tab.click("Post as {name}") }
    tab.click("Let a day pass")
    for name in ["Ann", "Cal", "Dev"] { tab.click("Post as {name}") }
    expect colors_of(tab, ".small-strip span") == [dev, ann, cal, dev, ann, cal, dev, ann, cal, dev]
    expect colors_of(tab, ".person") == buttons
  })
}

const cast: List<Text> = ["Ann", "Bo", "Cal", "Dev"]

// Some of the cast stay quiet until they've left the strip, and then anyone may post.
test "each of the four keeps a color of their own, whatever is clicked" with scenarios, test_tabs {
  play(() => {
    (tab, speaker_bits) = (open_tab("/"), each(1..16))
    buttons = colors_of(tab, ".person")
    expect Set.of(buttons).size == 4 and not buttons.has("")

    var authors: List<Int> = [1, 0, 2, 1, 3, 0, 2, 3], rng = random.new(u32(speaker_bits))
    speakers = [0, 1, 2, 3].filter(who => (speaker_bits >> who) % 2 == 1)
    for step in 0..14 {
      who = if step < 10 { speakers[rng.below(speakers.size)] } else { rng.below(4) }
      if tab.is_disabled("Post as {cast[who]}") { tab.click("Let a day pass") }
      tab.click("Post as {cast[who]}")
      authors.push(who)

      tiles = colors_of(tab, ".small-strip span").filter(color => color != "")
      expect tiles == authors[max(0, authors.size - 10)..].map(author => copy buttons[author])
      expect colors_of(tab, ".person") == buttons
    }
  })
}
