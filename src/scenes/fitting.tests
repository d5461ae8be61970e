// These need Chromium, since the simulated browser has no layout.
import calls { Edit }
import test_tabs { BrowserTab, css }
import server/scenarios { wait }
import ../account { joined }
import ../main { play }
import ../moderation
import ../people { invited }
import ../posts { replying }
import ../requests { asking, reporting }
import ../roles { Role }
import ../threads { starting, thread_by }

with scenarios, test_tabs

test "a long name fits in the window, and all of it can be read after Started by" {
  set_time_limit(2m)
  play(() => {
    name: Text = each("Maria_Fernanda_Rodriguez_de_la_Cruz_Hernandez_1987", "W".repeat(100))
    tab = joined("ann").open_tab("/threads/{thread_by([invited("long", full_name: name).0])}")
    for width in [360, 1_280] {
      tab.resize(width, 800)
      expect not tab.overflows_horizontally(css("html"))
      expect tab.texts(css("hgroup bdi")) == [name]
      expect not tab.overflows_horizontally(css("hgroup, hgroup p"))
    }
  })
}

// A browser takes this for one letter, so it has nowhere to wrap.
fn joined_emoji(chars: Int) -> Text { "\u{1f469}\u{200d}".repeat(chars / 2) }

test "a post of joined emoji stays in its column, and the words beside it still wrap" {
  set_time_limit(2m)
  play(() => {
    ann = joined("ann")
    id = thread_by([ann])
    _ = ann.send(replying(id, "{joined_emoji(200)}\n\n{"Some words. ".repeat(50)}"))
    tab = ann.open_tab("/threads/{id}")
    for width in [360, 1_280] {
      tab.resize(width, 800)
      expect not tab.overflows_horizontally(css("html, .conversation, #post-2 .words p:last-child"))
      words = tab.bounding_box(css("#post-2 .words p:last-child"))
      expect words.width < tab.bounding_box(css(".conversation")).width
    }
  })
}

// Each of these is hard to wrap when it's repeated.
const pieces: List<Text> = ["W", "\u{1f469}\u{200d}", "\u{3000}", "ש", "क्"]

fn run_of(piece: Str, chars: Int) -> Text { "{piece.repeat((chars - 1) / piece.char_count())}a" }

// Returns the widths of window that the page is too wide for.
fn misfits(tab: BrowserTab) -> List<Int> {
  [360, 1_280].filter(width => {
    tab.resize(width, 800)
    tab.overflows_horizontally(css("html, aside, dialog"))
  })
}

test "every screen fits the window, whatever has been typed in every field" {
  set_time_limit(3m)
  play(() => {
    piece = copy pieces[each(0..pieces.size)]
    (name, title) = (run_of(piece, 99), run_of(piece, 119))
    words = run_of(piece, 300)
    (ann, _) = invited("ann", full_name: "{name}1")
    (mo, mo_id) = invited("mo", :moderator, full_name: "{name}2")

    id = ann.send(starting(title, "{words}\n> {words}\nhttps://{words}"))
    for answers in [1, 2] { _ = ann.send(replying(id, words, answers: answers)) }
    ann.send(asking(id, note: words))
    mo.send(reporting(id, 1, reason: words))
    mo.send(Server.moderation.exempt(id, mo_id))
    _ = mo.send(Server.moderation.rename(id, Edit.of(title, "{title}!")))

    tab = mo.open_tab("/threads/{id}")
    tab.click("Answer post 2")
    tab.paste("Your reply", words)
    expect misfits(tab) == []
    tab.click("Moderate")
    expect misfits(tab) == []

    // A second tab quotes the first one's draft.
    wait(3s)
    expect misfits(mo.open_tab("/threads/{id}")) == []

    for path in ["/", "/queue", "/requests", "/people"] {
      tab.visit(path)
      expect (path, misfits(tab)) == (path, [])
    }
  })
}

test "the links fit in the top bar, wherever that has them" {
  set_time_limit(2m)
  play(() => {
    joined("bo").send(reporting(thread_by([joined("ann")]), 1))
    role = each(Role.member, Role.moderator)
    tab = invited("mo", role, full_name: "Maximiliana Wolfeschlegelsteinhausen").0.open_tab("/")
    for width in [769, 800, 1_024, 1_152] {
      tab.resize(width, 600)
      (last_link, account) =
        (tab.bounding_box(css("header nav a:last-child")), tab.bounding_box("Account"))
      expect last_link.x + last_link.width <= account.x and account.x + account.width <= F64(width)
      expect tab.bounding_box(css(".brand")).height < 45.0
    }
  })
}
