import calls { Edit }
import json
import test_tabs { css }
import server/scenarios { TestClient, kill, start, write_file }
import ../account { joined, signed_in }
import ../main { play }
import ../moderation { record_of }
import ../posts { replying }
import ../queue
import ../requests { reporting }
import ../room
import ../threads { starting, thread_by }
import ./tab_helpers { post_reply }

with scenarios, test_tabs

const no_title = "Enter a title of up to 120 characters."
const no_body = "Write something, in up to 5,000 characters."
const no_reason = "Give a reason, in up to 300 characters."

// A typed call only takes what the page would let through, so this sends the JSON itself.
test "text that draws nothing is refused, and uses up no turn or request" {
  play(() => {
    (ann, admin) = (joined("ann"), signed_in("admin"))
    id = thread_by([ann])
    for unseen in ["\u{200b}", "\u{2800}", "\u{0}", "\u{fffc}"] {
      for text in [copy unseen, " {unseen} "] {
        for (route, body, refusal) in [
          ("threads/start", json.fill(`{"opening": {"title": ?, "body": "Hi"}}`, text), no_title),
          ("threads/start", json.fill(`{"opening": {"title": "Hi", "body": ?}}`, text), no_body),
          ("posts/reply", json.fill(`{"thread_id": ?, "written": {"body": ?}}`, id, text), no_body),
          (
            "requests/report",
            json.fill(`{"thread_id": ?, "number": 1, "reason": ?}`, id, text),
            no_reason,
          ),
          (
            "moderation/rename",
            json.fill(`{"thread_id": ?, "change": {"was": "Bike lanes", "now": ?}}`, id, text),
            no_title,
          ),
        ] {
          reply = admin.post("/_calls/{route}", body)
          expect reply.status() == 400 and reply.contains(refusal)
        }
      }
    }

    expect admin.send(Server.threads.list(:latest, "", "")).threads.map(it => it.title)
      == ["Bike lanes"]
    expect admin.send(Server.room.of(id)).me.posts == 0
    expect admin.send(Server.requests.mine(1)).requests.is_empty()
  })
}

test "each form says why it won't take text that draws nothing" {
  play(() => {
    text = each("\u{200b}", " \u{2800} ", "\u{fffc}")
    tab = signed_in("admin").open_tab("/threads/{thread_by([joined("ann")])}")
    post_reply(tab, text)
    expect tab.is_visible(no_body)

    tab.click("Report post 1")
    tab.type("Reason", text)
    tab.click("Send")
    expect tab.is_visible(no_reason)
    tab.click("Cancel")

    tab.click("Moderate")
    tab.type("Thread title", text)
    tab.click("Rename")
    expect tab.is_visible(no_title)

    tab.visit("/new")
    for field in ["Title", "Opening post"] { tab.type(field, text) }
    tab.click("Start thread")
    expect tab.is_visible(no_title) and tab.is_visible(no_body)
  })
}

test "any other text is saved as it was written" {
  play(() => {
    (ann, admin) = (joined("ann"), signed_in("admin"))
    text: Text = each("?", "\u{1f469}\u{200d}\u{1f4bb}", "\u{200b} a\u{fffc} ")
    id = ann.send(starting(text, text))
    _ = ann.send(replying(id, text))
    expect ann.send(Server.threads.heading(id)).title == text
    expect ann.send(Server.posts.page(id, 1)).posts.map(it => it.content)
      == [:written(text), :written(text)]

    admin.send(reporting(id, 1, reason: text))
    expect admin.send(Server.queue.page(1)).items[0].details is :reports(post)
      and post.reports[0].reason == text

    other = thread_by([ann])
    _ = admin.send(Server.moderation.rename(other, Edit.of("Bike lanes", text)))
    expect ann.send(Server.threads.heading(other)).title == text
  })
}

// test/blank_data.sh says what's in this.
const blank_data = embed "../../test/blank_data/"

// Restarts the server on that data, and returns a new admin, since its passwords are real hashes.
fn admin_of_blank_data() -> TestClient {
  kill()
  for (name, bytes) in blank_data { write_file("data/{name}", bytes) }
  start(["ADMIN_EMAIL=mo@example.com"])
  signed_in("mo")
}

test "a blank title in older data is Untitled, and a moderator gets from the queue to rename it" {
  play(() => {
    tab = admin_of_blank_data().open_tab("/")
    expect tab.texts(css(".threads h2")) == ["Untitled", "Untitled"]
    tab.visit("/queue")
    expect tab.is_visible("Keep post 1 in Untitled")
    tab.click("Untitled")
    expect tab.texts(css("h1")) == ["Untitled"] and tab.title() == "Untitled"

    tab.click("Moderate")
    expect tab.value("Thread title") == "Untitled"
    tab.type("Thread title", "Compost")
    tab.click("Rename")
    tab.click("Close")
    expect tab.texts(css("h1")) == ["Compost"]
    expect tab.texts(css(".log span")) == ["Admin renamed the thread “Compost”."]
  })
}

test "an untitled thread is called that in a search, its record and Your requests" {
  play(() => {
    admin = admin_of_blank_data()
    [_, renamed] = admin.send(Server.threads.list(:latest, "untitled", "")).threads else never

    // This changes nothing that anyone can see, so it isn't a second entry.
    _ = admin.send(Server.moderation.rename(renamed.id, Edit.of("Untitled", "Untitled")))
    expect record_of(admin, renamed.id) == ["Admin renamed the thread “Untitled”."]

    admin.send(reporting(renamed.id, 1))
    expect admin.open_tab("/requests").texts(css("tbody a")) == ["Reported post 1 in “Untitled”"]
  })
}
