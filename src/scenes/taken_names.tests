import random
import tasks
import test_tabs { open_tab }
import server/scenarios { anonymous, checkpoint, start, wait }
import ../../share/joining { anyone_may_join }
import ../account { UserName, code_for, joining_as, mailed_code, signed_in }
import ../main { play }
import ../people { id_of, invited }
import ../reset

with scenarios, test_tabs

const taken = "Someone here already has that name."

fn everyone() -> List<Text> {
  signed_in("admin").send(Server.people.list()).map(it => it.name).sorted()
}

// This takes a scene's place where invitations are required, since a release needs each test to
// check something.
fn check_joining_is_closed() {
  expect anonymous().send(joining_as("eve", "Admin", none)) fails e and e.kind is :forbidden
}

test "a stranger can't join as a member or as Admin, but can then join by another name" {
  play(() => {
    if not anyone_may_join { return check_joining_is_closed() }
    _ = invited("ann", full_name: "Ann Lee")
    code = code_for("eve")
    for name in ["ann  LEE", "A\u{200b}nn Lee", "admin"] {
      expect anonymous().send(joining_as("eve", name, code)) fails e and e.message == taken
    }

    expect everyone() == ["Admin", "Ann Lee"]
    anonymous().send(joining_as("eve", "Ann Leeds", code))
    expect everyone() == ["Admin", "Ann Lee", "Ann Leeds"]
  })
}

test "nobody joins or is invited as Admin or a member by way of spaces or invisible characters" {
  play(() => {
    _ = invited("ann", full_name: "Ann Lee")
    name: UserName = each(
      "Admin\u{fffc}",
      "Admin\u{fff9}",
      "Admin\u{fffb}",
      "Admin\u{13430}",
      "Admin\u{16fe4}",
      "Admin\u{1d159}",
      "Admin\u{2d7f}",
      "Ad min",
      "annlee",
      "Ann\u{2800}Lee",
      "Ann\u{3164}Lee",
    )

    expect signed_in("admin").send(Server.people.invite(name, "di@example.com", :member)) fails e
      and e.message == taken
    if not anyone_may_join { return }
    expect anonymous().send(joining_as("eve", name, code_for("eve"))) fails e and e.message == taken
  })
}

test "names that differ in a letter, or in where a vowel sign is, are all accepted" {
  play(() => {
    for i, name in ["Ann Lee", "Ann Leeds", "राम", "रमा"] {
      _ = invited("guest{i}", full_name: name)
    }

    expect everyone() == ["Admin", "Ann Lee", "Ann Leeds", "रमा", "राम"]
  })
}

test "without the right code, a name that's taken gets the same answer as one that's free" {
  play(() => {
    _ = invited("ann", full_name: "Ann Lee")
    code: Text? = each(none, "k7qm-2x9d-ht4b")
    answers = ["Ann Leeds", "Ann Lee", "admin"].map(name => {
      reply = anonymous().post_call(joining_as("eve", name, code))
      (reply.status(), reply.body)
    })

    expect answers[1] == answers[0] and answers[2] == answers[0]
  })
}

test "the form says that a name is taken once it has the code, and then takes another" {
  play(() => {
    if not anyone_may_join { return check_joining_is_closed() }
    (tab, since) = (open_tab("/"), checkpoint())
    tab.click("Create an account")
    tab.type("Email", "eve@example.com")
    tab.type("Name", "Admin")
    tab.type("Password", "a-password")
    tab.click("Join")
    expect not tab.is_visible(taken)
    tab.type("Code", mailed_code("eve", since))
    tab.click("Join")
    expect tab.is_visible(taken) and tab.is_focused("Name")
    tab.type("Name", "Eve")
    tab.click("Join")
    expect tab.has_text("Account", "Eve")
  })
}

test "of two who ask for a name at once, one gets it, and keeps it when they're disabled" {
  play(() => {
    if not anyone_may_join { return check_joining_is_closed() }
    admin = signed_in("admin")
    first = anonymous().new_call(joining_as("bo", "Bo", code_for("bo")))
    second = if each(true, false) {
      anonymous().new_call(joining_as("rob", "Bo", code_for("rob")))
    } else {
      admin.new_call(Server.people.invite("Bo", "rob@example.com", :member))
    }

    both = [first, second]
    simulate(only: [], () => {
      replies = tasks.map_index(2, i => both[i].send())
      expect replies.count(it => it.status() == 200) == 1
      expect replies.count(it => it.contains(taken)) == 1
    })

    [winner] = admin.send(Server.people.list()).filter(it => it.name == "Bo") else never
    admin.send(Server.people.set_disabled(winner.id, true))
    expect admin.send(Server.people.invite("Bo", "cy@example.com", :member)) fails e
      and e.message == taken
    expect everyone() == ["Admin", "Bo"]
  })
}

test "an invitation keeps its name until it's withdrawn, and can be sent again" {
  play(() => {
    if not anyone_may_join { return check_joining_is_closed() }
    admin = signed_in("admin")
    links = List.filled_by(2, _ => {
      wait(15m)
      since = checkpoint()
      admin.send(Server.people.invite("Cy", "cy@example.com", :member))
      mailed_code("cy", since)
    })

    expect links[0] != links[1]
    as_cy = joining_as("eve", "Cy", code_for("eve"))
    expect anonymous().send(as_cy) fails e and e.message == taken
    admin.send(Server.people.withdraw(id_of(admin, "cy")))
    anonymous().send(as_cy)
    expect signed_in("eve").send(Server.account.my_name()) == "Cy"
  })
}

test "correcting an invitation to a name that's taken leaves its name and its link as they were" {
  play(() => {
    (admin, _, since) = (signed_in("admin"), invited("bo"), checkpoint())
    admin.send(Server.people.invite("Cy", "cy@example.com", :member))
    accepting = Server.reset.set_password(mailed_code("cy", since), "a-password")
    tab = admin.open_tab("/people")
    tab.type("Their name", "Bo")
    tab.type("Their email", "cy@example.com")
    tab.click("Invite")
    expect tab.is_visible(taken)
    anonymous().send(accepting)
    expect everyone() == ["Admin", "Cy", "bo"]
  })
}

// Each of these is a different name, given as the ways to type each of its letters and spaces.
const spellings: List<Text> = [
  "A|a,N|n,N|n,| |  |\t|\u{a0}|\u{3000}| \u{200b} ,L|l,E|e,E|e",
  "A|a,N|n,N|n,L|l,E|e,A|a",
  "Z|z,O|o,Ë|ë|e\u{308}|E\u{200d}\u{308}",
  "Z|z,O|o,E|e",
  "Ν|ν,Ι|ι,Κ|κ,Ο|ο,Σ|ς",
  "A|a,D|d,M|m,I|i,N|n",
]

const unseen = "||||\u{0}|\u{ad}|\u{200b}|\u{200d}|\u{202e}|\u{2060}|\u{2800}|\u{3164}|\u{fe0f}| |\u{fffc}|\u{fff9}"

fn pick(edit rng: random.Rng, choices: Str) -> Text {
  all = choices.split('|').list()
  Text(all[rng.below(all.size)])
}

fn disguised(edit rng: random.Rng, spelling: Str) -> UserName {
  var typed = pick(edit rng, "| |\u{feff}")
  for ways in spelling.split(',') { typed += pick(edit rng, ways) + pick(edit rng, unseen) }
  UserName.of(typed) else panic("it's short, and has letters")
}

test "a name is refused just when another account has it, however it's typed" (seed: u32) {
  set_time_limit(2m)
  play(() => {
    admin = signed_in("admin")

    // By each account's address, this has the place of its name in `spellings`.
    var holders = Map<Text, Int>(), rng = random.new(seed)
    holders["admin"] = spellings.size - 1
    for step in 0..20 {
      is_joining = anyone_may_join and rng.below(5) == 0
      who: Text = if is_joining { "visitor{step}" } else { "guest{rng.below(3)}" }
      if holders.has(who) and rng.below(3) == 0 {
        admin.send(Server.people.withdraw(id_of(admin, who)))
        _ = holders.swap_remove(who)
        continue
      }

      wanted = rng.below(spellings.size)
      name = disguised(edit rng, spellings[wanted])
      reply = if is_joining {
        anonymous().post_call(joining_as(who, name, code_for(who)))
      } else {
        admin.post_call(Server.people.invite(name, "{who}@example.com", :member))
      }

      if holders.any((other, held) => other != who and held == wanted) {
        expect reply.status() == 400 and reply.contains(taken)
      } else {
        expect reply.status() == 200
        holders[who] = wanted
      }

      expect admin.send(Server.people.list()).size == holders.size
    }
  })
}
