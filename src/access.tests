import server/access_test { Customer }
import server/scenarios { TestClient, anonymous, checkpoint }
import server/two_worlds
import ./account { joined, mailed_code, signed_in }
import ./main { play }
import ./people { invited }
import ./posts { replying }
import ./reading
import ./requests
import ./threads { thread_by }
import ./reset

// This fails if a user can see or change what's another's, or use what's only for moderators. It
// finds each export by itself, and those that are listed here are meant for every member.
test "each route keeps users apart" with scenarios {
  set_time_limit(5m)
  access_test.run(play, set_up_users, [
    :shared("/_calls/account/join"),
    :shared("/_calls/reset/*"),
    :shared("/_calls/threads/list"),
    :shared("/_calls/threads/heading"),
    :shared("/_calls/posts/page"),
    :shared("/_calls/posts/excerpt"),
    :shared("/_calls/posts/reply"),
    :shared("/_calls/room/of"),
    :shared("/_calls/moderation/log"),

    // Anyone may report any post.
    :shared_input("POST /_calls/requests/report", "thread_id"),

    // Anyone may keep a bookmark in any thread.
    :shared_input("POST /_calls/reading/mark", "thread_id"),
    :shared_input("POST /_calls/reading/mark_all", "thread_id"),
  ])
}

// The test above lets a `:shared` route send anything. The next four play a scene twice, changing
// only a secret, and fail if any route then sends an outsider something different.
test "only moderators can tell what a member's email address is" with scenarios {
  set_time_limit(5m)
  two_worlds.run(play, worlds => {
    (admin, (bo, _)) = (signed_in("admin"), invited("bo"))
    _ = worlds.secretly_either(
      owner: admin,
      outsiders: [bo, anonymous()],
      () => admin.post_call(Server.people.invite("Ann", "ann@example.com", :member)),
      () => admin.post_call(Server.people.invite("Ann", "amy@example.com", :member)),
    )
  })
}

test "nobody can tell what a withdrawn post said" with scenarios {
  set_time_limit(5m)
  check_words_are_gone(:withdraw)
}

test "nobody can tell what a removed post said" with scenarios {
  set_time_limit(5m)
  check_words_are_gone(:remove)
}

// Even the moderator who removes the post is an outsider, since they do it without reading it.
fn check_words_are_gone(how: Takedown) {
  two_worlds.run(play, worlds => {
    (ann, bo, admin) = (joined("ann"), joined("bo"), signed_in("admin"))
    outsiders = [copy bo, copy admin, anonymous()]
    id = thread_by([bo])
    _ = worlds.secretly_either(
      owner: ann,
      outsiders: outsiders,
      () => ann.post_call(replying(id, "I love it")),
      () => ann.post_call(replying(id, "I hate it")),
    )
    _ = bo.send(replying(id, answers: 2))
    _ = ann.send(Server.posts.page(id, 1))
    (if how is :withdraw { ann } else { admin }).send(Server.posts.take_down(id, 2, how))
    for outsider in outsiders {
      _ = outsider.post_call(Server.threads.list(:latest, "love", ""))
    }

    set_passwords(admin, outsiders)
  })
}

test "nobody can tell whether someone has read a thread" with scenarios {
  set_time_limit(5m)
  two_worlds.run(play, worlds => {
    (ann, admin) = (joined("ann"), signed_in("admin"))
    id = thread_by([admin])
    _ = worlds.secretly(
      owner: ann,
      outsiders: [admin],
      () => ann.post_call(Server.reading.mark(id, 1)),
    )
    _ = admin.send(Server.threads.list(:unread, "", ""))
    set_passwords(admin, [admin])
  })
}

// two_worlds can't make up a mailed code, so this has each outsider use a real one.
fn set_passwords(admin: TestClient, outsiders: [TestClient]) {
  for i, outsider in outsiders {
    since = checkpoint()
    admin.send(Server.people.invite("Guest {i}", "guest{i}@example.com", :member))
    outsider.send(Server.reset.set_password(mailed_code("guest{i}", since), "a-password"))
  }
}

// List what a lower role may use after `except`, so that a route that's added later is refused too.
const only_for_admins = """
  /_calls/people/* except /_calls/people/list /_calls/people/invite /_calls/people/withdraw
  /_calls/people/set_disabled
  """

const only_for_members = """
  /_calls/* except /_calls/account/join /_calls/account/sign_in /_calls/reset/* /_calls/session
  /_calls/sign_out
  """

// This is called for each of two users, on one server. If the test can't make an export work, it
// prints a line to add here, and a release waits for that.
fn set_up_users(name: Str) -> Customer {
  (user, signed_out, admin) = (joined(name), joined("old-{name}"), signed_in("admin"))
  expect signed_out.post("/_calls/sign_out", "").status() == 204
  ((moderator, _), (leaver, leaver_id)) =
    (invited("moderator-{name}", :moderator), invited("left-{name}", :moderator))
  thread_id = thread_by([user, user])
  user.send(Server.posts.take_down(thread_id, 1, :withdraw))
  moderator.send(Server.posts.take_down(thread_id, 2, :remove))
  user.send(Server.requests.report(thread_by([moderator]), 1, "{name} objects."))
  user.send(Server.requests.ask(thread_by([user, user, user]), "{name} has more to say."))
  Customer {
    people: [user],
    staff: [copy admin, copy moderator],  // They may see every user's data.
    staff_only: [
      "/_calls/people/*",
      "/_calls/moderation/* except /_calls/moderation/log",
      "/_calls/queue/*",
      "/_calls/room/who_would_wait",
    ],
    refused: [
      (signed_out, only_for_members),
      (anonymous(), only_for_members),
      (moderator, only_for_admins),
    ],
    leavers: [(leaver, admin.new_call(Server.people.set_disabled(leaver_id, true)))],
  }
}
