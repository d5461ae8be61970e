// Scenes get their users from `joined`, `signed_in` and `join_by_form`, and from people.tests.
import calls { ExportCall }
import test_tabs { BrowserTab, open_tab }
import server/scenarios {
  Checkpoint, Reply, TestClient, anonymous, as_user, becomes_true, checkpoint, last_as_reply,
}
import ./main { play }
import ./people { invited }
import ./state { sample_state }

// `Server.FILE.NAME(…)` makes the call that the page would. A client's `send` sends it and returns
// the result, or fails as it would on the page. `post_call` returns the whole reply.
pub fn joined(name: Str) -> TestClient {
  if not anyone_may_join { return invited(name).0 }
  as_user(name).with_login(post_join(name, code_for(name)))
}

fn post_join(name: Str, code: Text?) -> Reply {
  anonymous().post_call(joining_as(name, name, code))
}

// Has a code mailed to them, for `joining_as`.
pub fn code_for(name: Str) -> Text {
  since = checkpoint()
  _ = post_join(name, none)
  mailed_code(name, since)
}

pub fn joining_as(name: Str, full_name: UserName, code: Text?) -> ExportCall<()> {
  Server.account.join(full_name, "{name}@example.com", "a-password", code)
}

// Returns the code in the newest mail to them, which starts with that or with a link that ends in
// it.
pub fn mailed_code(name: Str, since: Checkpoint) -> Text {
  to_them: Text = "MAIL {name.lower_ascii()}@example.com"
  expect becomes_true(20s, () => not since.outgoing_calls(to_them).is_empty())
  line = copy last_as_reply(since.outgoing_calls(to_them)).body.lines()[0]
  Text(line.cut('#').1 else line)
}

// The settings in `play` add an admin, who is `signed_in("admin")`.
pub fn signed_in(name: Str) -> TestClient {
  signing_in = Server.account.sign_in("{name}@example.com", "a-password")
  as_user(name).with_login(anonymous().post_call(signing_in))
}

pub fn join_by_form(tab: BrowserTab, name: Str) {
  if not anyone_may_join {
    _ = invited(name)
    return sign_in_by_form(tab, name, "a-password")
  }

  tab.click("Create an account")
  tab.type("Email", "{name}@example.com")
  tab.type("Name", name)
  tab.type("Password", "a-password")
  since = checkpoint()
  tab.click("Join")
  tab.type("Code", mailed_code(name, since))
  tab.click("Join")
}

pub fn sign_in_by_form(tab: BrowserTab, name: Str, password: Str) {
  tab.type("Email", "{name}@example.com")
  tab.type("Password", password)
  tab.click("Sign in")
}

test "signing in takes the right password, which its owner can change" with scenarios, test_tabs {
  play(() => {
    (_, tab) = (joined("ann"), open_tab("/"))
    sign_in_by_form(tab, "ann", "a-wrong-one")
    expect tab.is_visible("Those details don't match an account.")
    sign_in_by_form(tab, "ann", "a-password")
    tab.visit("/account")
    tab.type("Current password", "a-password")
    tab.type("New password", "another-password")
    tab.click("Change password")
    expect tab.is_visible("Your password has been changed.")
  })
}

test "nobody joins without the code that was mailed to their address" with scenarios {
  play(() => {
    since = checkpoint()
    _ = post_join("ann", none)
    code = if anyone_may_join { mailed_code("ann", since) } else { "" }
    refusal = if anyone_may_join { "That code is wrong" } else { "You need an invitation" }
    expect post_join("bo", code).contains(refusal)
    expect anonymous().send(Server.account.sign_in("bo@example.com", "a-password")) fails _
  })
}

test "someone joins, and a sign-out clears every tab" with scenarios, test_tabs {
  play(() => {
    tab = open_tab("/")
    join_by_form(tab, "ann")
    expect tab.has_text("Account", "ann") and not tab.is_visible("People")

    other = open_tab("/")
    other.click("Account")
    other.click("Sign out")
    expect tab.is_visible("Sign in") and not tab.is_visible("Account")
  })
}

test "a name that an older release removed has a stand-in" {
  expect name_of(sample_state(), "eve") == "a former member"
}

fn shown_as(name: UserName) -> Text {
  var db = sample_state()
  db.names.insert("ann", name)
  name_of(db, "ann")
}

const harmful: List<Text> = [
  "\u{0}",
  "\n",
  "\u{2029}",
  "\u{202b}",
  "\u{202e}",
  "\u{2067}",
  "\u{2069}",
]

const unseen: List<Text> = [" ", "\u{a0}", "\u{ad}", "\u{200b}", "\u{200d}", "\u{2800}", "\u{3164}"]
const letters: List<Text> = ["a", "É", "ש", "陳", "🐢"]

test "a name is shown with all its letters, one of them first, and no controls" (picks: List<u8>) {
  alphabet = harmful + unseen + letters
  typed = picks.map(pick => copy alphabet[Int(pick) % alphabet.size])
  name = UserName.of(typed.join("")) else return
  var shown = List<Text>()
  for c in shown_as(name).chars { shown.push("{c}") }

  own_letters = typed.filter(it => letters.has(it))
  if own_letters.is_empty() {
    expect shown.join("") == "Unnamed"
  } else {
    expect shown.filter(it => letters.has(it)) == own_letters
    expect shown[0] == own_letters[0] and not shown.any(it => harmful.has(it))
  }
}

test "a real name is shown as it was typed, with any joiners and accents" {
  name = each("Zoe\u{308} O’Neil", "علی\u{200c}رضا", "陳大文", "Bo 👩\u{200d}🌾", "Di ❤\u{fe0f}")
  expect shown_as(name) == name
}
