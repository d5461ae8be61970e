import random
import test_tabs
import server/scenarios { anonymous }
import ../../share/joining { anyone_may_join }
import ../account { UserName, code_for, joining_as, signed_in }
import ../main { play }
import ../people { id_of, invited }

with scenarios, test_tabs

const taken = "Someone here already has that name."

fn everyone() -> List<Text> {
  signed_in("admin").send(Server.people.list()).map(it => it.name).sorted()
}

test "a stranger can't join as a member or as Admin, but can then join by another name" {
  if not anyone_may_join { return }
  play(() => {
    _ = invited("ann", full_name: "Ann Lee")
    code = code_for("eve")
    for name in ["ann  LEE", "A\u{200b}nn Lee", "admin"] {
      expect anonymous().send(joining_as("eve", name, code)) fails e and e.message == taken
    }

    expect everyone() == ["Admin", "Ann Lee"]
    anonymous().send(joining_as("eve", "Ann Leeds", code))
    expect everyone() == ["Admin", "Ann Lee", "Ann Leeds"]
  })
}

// Each of these is a different name, given as the ways to type each of its letters and spaces.
const spellings: List<Text> = [
  "A|a,N|n,N|n, |  |\t|\u{a0}|\u{3000}| \u{200b} ,L|l,E|e,E|e",
  "A|a,N|n,N|n,L|l,E|e,E|e",
  "Z|z,O|o,Ë|ë|e\u{308}|E\u{200d}\u{308}",
  "Z|z,O|o,E|e",
  "Ν|ν,Ι|ι,Κ|κ,Ο|ο,Σ|ς",
  "A|a,D|d,M|m,I|i,N|n",
]

const unseen = "||||\u{0}|\u{ad}|\u{200b}|\u{200d}|\u{202e}|\u{2060}|\u{2800}|\u{3164}|\u{fe0f}"

fn pick(edit rng: random.Rng, choices: Str) -> Text {
  all = choices.split('|').list()
  Text(all[rng.below(all.size)])
}

fn disguised(edit rng: random.Rng, spelling: Str) -> UserName {
  var typed = pick(edit rng, "| |\u{feff}")
  for ways in spelling.split(',') { typed += pick(edit rng, ways) + pick(edit rng, unseen) }
  UserName.of(typed) else panic("it's short, and has letters")
}

test "a name is refused just when another account has it, however it's typed" (seed: u32) {
  set_time_limit(2m)
  play(() => {
    admin = signed_in("admin")

    // By each account's address, this has the place of its name in `spellings`.
    var holders = Map<Text, Int>(), rng = random.new(seed)
    holders["admin"] = spellings.size - 1
    for step in 0..20 {
      is_joining = anyone_may_join and rng.below(5) == 0
      who: Text = if is_joining { "visitor{step}" } else { "guest{rng.below(3)}" }
      if holders.has(who) and rng.below(3) == 0 {
        admin.send(Server.people.withdraw(id_of(admin, who)))
        _ = holders.swap_remove(who)
        continue
      }

      wanted = rng.below(spellings.size)
      name = disguised(edit rng, spellings[wanted])
      reply = if is_joining {
        anonymous().post_call(joining_as(who, name, code_for(who)))
      } else {
        admin.post_call(Server.people.invite(name, "{who}@example.com", :member))
      }

      if holders.any((other, held) => other != who and held == wanted) {
        expect reply.status() == 400 and reply.contains(taken)
      } else {
        expect reply.status() == 200
        holders[who] = wanted
      }

      expect admin.send(Server.people.list()).size == holders.size
    }
  })
}
