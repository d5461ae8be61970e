import calls { ExportCall }
import tasks
import server/scenarios { TestClient, anonymous, kill, start, wait }
import ./account { joined, signed_in }
import ./main { play }
import ./people { invited }
import ./threads { thread_by }
import ./room

with scenarios

pub fn replying(thread_id: Str, body: Body = "I agree.", answers: Int? = none) -> ExportCall<Int> {
  Server.posts.reply(thread_id, Reply { body, answers })
}

// Tries a reply, and returns whether slow mode refused it.
pub fn is_held(member: TestClient, thread_id: Str) -> Bool {
  member.send(replying(thread_id)) fails e
    and e.message.contains("your share of this thread is full")
}

test "only the person who is filling a thread waits, and only in that thread" {
  play(() => {
    (ann, bo) = (joined("ann"), joined("bo"))
    (full, other) = (thread_by([ann, bo, ann, ann]), thread_by([bo]))
    expect ann.send(replying(full)) fails e
      and e.message.ends_with("You can post after 7 more posts from others, or in 24 hours.")
    expect bo.send(replying(full)) == 5
    expect ann.send(replying(other)) == 2
  })
}

test "they're released by the last of the posts that they were told of" {
  play(() => {
    (ann, others) = (joined("ann"), ["bo", "cy", "di"].map(name => joined(name)))
    id = thread_by([ann, ann, ann])
    for i in 0..8 {
      expect ann.send(replying(id)) fails e and e.message.contains("after {8 - i} more post")
      _ = others[i % 3].send(replying(id))
    }

    expect ann.send(replying(id)) == 12
  })
}

test "a day after their last post they get one more" {
  play(() => {
    ann = joined("ann")
    id = thread_by([ann, ann, ann])
    wait(24h - 30s)
    expect ann.send(replying(id)) fails e and e.message.ends_with("or in 1 minute.")
    wait(30s)
    expect ann.send(replying(id)) == 4
    expect is_held(ann, id)
  })
}

test "an admin waits like anyone else" {
  play(() => {
    admin = signed_in("admin")
    expect is_held(admin, thread_by([admin, admin, admin]))
  })
}

test "of five windows that post at once, only as many as fit the share get through" {
  play(() => {
    ann = joined("ann")
    windows = [copy ann, signed_in("ann")]
    id = thread_by([ann])
    simulate(only: [], () => {
      replies = tasks.map_index(5, i => windows[i % 2].post_call(replying(id)))
      expect replies.count(it => it.status() == 200) == 2
      expect replies.count(it => it.contains("your share of this thread is full")) == 3
    })
  })
}

test "withdrawing a post while two windows race for the last turn lets only one through" {
  play(() => {
    ann = joined("ann")
    id = thread_by([ann, ann])
    simulate(only: [], () => {
      statuses = tasks.map_index(3, i => {
        if i == 1 {
          return ann.post_call(Server.posts.take_down(id, 2, :withdraw)).status()
        }

        ann.post_call(replying(id)).status()
      })

      expect statuses[1] == 200 and statuses.count(it => it == 200) == 2
      expect ann.send(Server.threads.heading(id)).post_count == 3 and is_held(ann, id)
    })
  })
}

test "a reply takes one turn, even if the server crashes or its disk fails" {
  play(() => {
    ann = joined("ann")
    id = thread_by([ann])
    same_call = ann.with_header("idempotency-key", "second-post")
    _ = simulate(() => same_call.post_call(replying(id)))
    expect same_call.send(replying(id)) == 2
    expect ann.send(replying(id)) == 3
  })
}

test "a restart doesn't end a wait" {
  play(() => {
    ann = joined("ann")
    id = thread_by([ann, ann, ann])
    kill()
    start([])
    expect is_held(ann, id)
  })
}

test "a reply needs a member, a thread, and any post that it answers" {
  play(() => {
    ann = joined("ann")
    expect anonymous().send(replying(thread_by([ann]))) fails e and e.kind is :signed_out
    expect ann.send(replying("nowhere")) fails e and e.message == "There's no such thread."
    expect ann.send(replying(thread_by([ann]), answers: each(0, 2))) fails e
      and e.message == "There's no such post."
  })
}

test "taking posts down changes nothing about anyone's wait" {
  play(() => {
    (ann, bo, (mo, _)) = (joined("ann"), joined("bo"), invited("mo", :moderator))
    id = thread_by([ann, bo, ann, bo, ann, bo])
    voices = ann.send(Server.room.of(id)).voices
    wait(1h)
    for number in [1, 5] { ann.send(Server.posts.take_down(id, number, :withdraw)) }
    mo.send(Server.posts.take_down(id, 3, :remove))
    expect ann.send(Server.room.of(id)).voices == voices
    expect is_held(ann, id) and is_held(bo, id)
  })
}

test "each person is offered just the way to take a post down that the server allows them" {
  play(() => {
    (ann, bo, (mo, _)) = (joined("ann"), joined("bo"), invited("mo", :moderator))
    cases: List<(TestClient, Takedown?)> = [(copy ann, :withdraw), (bo, none), (mo, :remove)]
    for (person, allowed) in cases {
      for how in Takedown.all {
        id = thread_by([ann])
        expect person.send(Server.posts.page(id, 1)).posts[0].takedown == allowed
        is_refused =
          person.send(Server.posts.take_down(id, 1, how)) fails e and e.kind is :forbidden
        expect is_refused == (allowed != how)
      }
    }
  })
}

test "a removed post stays removed if its author withdraws it from an old screen" {
  play(() => {
    ann = joined("ann")
    id = thread_by([ann])
    signed_in("admin").send(Server.posts.take_down(id, 1, :remove))
    ann.send(Server.posts.take_down(id, 1, :withdraw))
    expect ann.send(Server.posts.page(id, 1)).posts[0].content is :removed
  })
}
