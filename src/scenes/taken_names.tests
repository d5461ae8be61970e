import test_tabs
import server/scenarios { anonymous }
import ../../share/joining { anyone_may_join }
import ../account { code_for, joining_as, signed_in }
import ../main { play }
import ../people { invited }

with scenarios, test_tabs

const taken = "Someone here already has that name."

fn everyone() -> List<Text> {
  signed_in("admin").send(Server.people.list()).map(it => it.name).sorted()
}

test "a stranger can't join as a member or as Admin, but can then join by another name" {
  if not anyone_may_join { return }
  play(() => {
    _ = invited("ann", full_name: "Ann Lee")
    code = code_for("eve")
    for name in ["ann  LEE", "A\u{200b}nn Lee", "admin"] {
      expect anonymous().send(joining_as("eve", name, code)) fails e and e.message == taken
    }

    expect everyone() == ["Admin", "Ann Lee"]
    anonymous().send(joining_as("eve", "Ann Leeds", code))
    expect everyone() == ["Admin", "Ann Lee", "Ann Leeds"]
  })
}
