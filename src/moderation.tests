import calls { ExportCall }
import tasks
import server/scenarios { TestClient }
import ./account { joined, signed_in }
import ./main { play }
import ./people { id_of, invited }
import ./posts { is_held, replying }
import ./threads { thread_by }

with scenarios

pub fn changing_share(thread_id: Str, from: Share, to: Share) -> ExportCall<Share> {
  Server.moderation.set_share(thread_id, Edit.of(from, to))
}

// Returns the sentences on a thread's record, newest first.
pub fn record_of(member: TestClient, thread_id: Str) -> List<Text> {
  member.send(Server.moderation.log(thread_id)).map(entry => entry.sentence)
}

test "a new share applies at once, and only in its own thread" {
  play(() => {
    (ann, (mo, _)) = (joined("ann"), invited("mo", :moderator))
    (id, other) = (thread_by([ann, ann]), thread_by([ann, ann]))
    _ = mo.send(changing_share(id, 3, 2))
    expect is_held(ann, id) and ann.send(replying(other)) == 3

    _ = mo.send(changing_share(id, 2, 4))
    expect ann.send(replying(id)) == 3 and ann.send(replying(id)) == 4 and is_held(ann, id)
  })
}

test "an exempt person never waits there, and their answers free others" {
  play(() => {
    (ann, (eve, eve_id), (mo, _)) = (joined("ann"), invited("eve"), invited("mo", :moderator))
    id = thread_by([ann, ann, ann])
    mo.send(Server.moderation.exempt(id, eve_id))
    for _ in 0..8 {
      expect is_held(ann, id)
      _ = eve.send(replying(id))
    }

    expect ann.send(replying(id)) == 12
    expect is_held(eve, thread_by([eve, eve, eve]))
    mo.send(Server.moderation.end_exemption(id, eve_id))
    expect is_held(eve, id)
  })
}

test "members can read each decision, and one that changes nothing isn't recorded" {
  play(() => {
    ((eve, eve_id), (mo, _)) = (invited("eve"), invited("mo", :moderator))
    (id, other) = (thread_by([eve]), thread_by([eve]))
    for share in [3, 5] { _ = mo.send(changing_share(id, 3, share)) }
    for _ in 0..2 { mo.send(Server.moderation.exempt(id, eve_id)) }
    for _ in 0..2 { mo.send(Server.moderation.end_exemption(id, eve_id)) }
    _ = mo.send(Server.moderation.rename(id, Edit.of("Bike lanes", "Cycle paths")))
    expect record_of(eve, other).is_empty()
    expect record_of(eve, id) == [
      "mo renamed the thread “Cycle paths”.",
      "mo ended the exemption for eve.",
      "mo exempted eve to answer questions.",
      "mo set the share to 5 of 10.",
    ]
  })
}

test "a member can't moderate, even in a thread that they started" {
  play(() => {
    (ann, ann_id) = invited("ann")
    id = thread_by([ann])
    renaming = Server.moderation.rename(id, Edit.of("Bike lanes", "Mine"))
    expect ann.send(renaming) fails e and e.kind is :forbidden
    expect ann.send(changing_share(id, 3, 10)) fails e and e.kind is :forbidden
    expect ann.send(Server.moderation.exempt(id, ann_id)) fails e and e.kind is :forbidden
    expect ann.send(Server.moderation.end_exemption(id, ann_id)) fails e and e.kind is :forbidden
  })
}

test "only someone who has an account can be exempted" {
  play(() => {
    admin = signed_in("admin")
    expect admin.send(Server.moderation.exempt(thread_by([admin]), "nobody")) fails e
      and e.message == "There's no such member."
  })
}

test "of two moderators who change the share at once, one is told of the other" {
  play(() => {
    moderators = [signed_in("admin"), invited("mo", :moderator).0]
    id = thread_by(moderators)
    simulate(only: [], () => {
      replies = tasks.map_index(2, i => moderators[i].post_call(changing_share(id, 3, 5 + i)))
      expect replies.count(it => it.status() == 200) == 1
      expect record_of(moderators[0], id).size == 1
    })
  })
}

test "a post that's removed from two windows is recorded once, and one that's withdrawn isn't" {
  play(() => {
    ((ann, _), bo) = (invited("ann", full_name: "Ann Lee"), joined("bo"))
    windows = [signed_in("admin"), signed_in("admin")]
    id = thread_by([ann, ann, ann, bo])
    simulate(only: [], () => {
      removing = Server.posts.take_down(id, 2, :remove)
      expect tasks.map_index(2, i => windows[i].post_call(removing).status()) == [200, 200]
    })

    ann.send(Server.posts.take_down(id, 3, :withdraw))
    windows[0].send(Server.posts.take_down(id, 3, :remove))
    expect record_of(bo, id) == ["Admin removed post 2 by Ann Lee."]
    expect ann.send(replying(id)) fails e and e.message.contains("after 7 more posts")
  })
}

test "changing an invitation doesn't change whom the record says was exempted" {
  play(() => {
    admin = signed_in("admin")
    id = thread_by([admin])
    admin.send(Server.people.invite("Eve", "eve@example.com", :member))
    admin.send(Server.moderation.exempt(id, id_of(admin, "eve")))
    _ = if each(true, false) {
      admin.post_call(Server.people.invite("nobody", "eve@example.com", :member))
    } else {
      admin.post_call(Server.people.withdraw(id_of(admin, "eve")))
    }

    expect record_of(admin, id)[0] == "Admin exempted Eve to answer questions."
  })
}
