// These need Chromium, since the simulated browser has no layout.
import test_tabs { css }
import server/scenarios
import ../account { joined }
import ../main { play }
import ../people { invited }
import ../posts { replying }
import ../threads { thread_by }

with scenarios, test_tabs

test "a long name fits in the window, and all of it can be read after Started by" {
  set_time_limit(2m)
  play(() => {
    name: Text = each("Maria_Fernanda_Rodriguez_de_la_Cruz_Hernandez_1987", "W".repeat(100))
    tab = joined("ann").open_tab("/threads/{thread_by([invited("long", full_name: name).0])}")
    for width in [360, 1_280] {
      tab.resize(width, 800)
      expect not tab.overflows_horizontally(css("html"))
      expect tab.texts(css("hgroup bdi")) == [name]
      expect not tab.overflows_horizontally(css("hgroup, hgroup p"))
    }
  })
}

// A browser takes this for one letter, so it has nowhere to wrap.
fn joined_emoji(chars: Int) -> Text { "\u{1f469}\u{200d}".repeat(chars / 2) }

test "a post of joined emoji stays in its column, and the words beside it still wrap" {
  set_time_limit(2m)
  play(() => {
    ann = joined("ann")
    id = thread_by([ann])
    _ = ann.send(replying(id, "{joined_emoji(200)}\n\n{"Some words. ".repeat(50)}"))
    tab = ann.open_tab("/threads/{id}")
    for width in [360, 1_280] {
      tab.resize(width, 800)
      expect not tab.overflows_horizontally(css("html, .conversation, #post-2 .words p:last-child"))
      words = tab.bounding_box(css("#post-2 .words p:last-child"))
      expect words.width < tab.bounding_box(css(".conversation")).width
    }
  })
}
