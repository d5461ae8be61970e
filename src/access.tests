import calls { Edit }
import server/access_test { Customer }
import server/scenarios { TestClient, anonymous, checkpoint }
import server/two_worlds
import ./account { joined, mailed_code, signed_in }
import ./main { play }
import ./people { id_of, invited }
import ./queue
import ./posts { replying }
import ./reading
import ./requests
import ./threads { thread_by }
import ./reset

// This fails if a user can see or change what's another's, or use what's only for moderators. It
// finds each export by itself, and those that are listed here are meant for every member.
test "each route keeps users apart" with scenarios {
  set_time_limit(5m)
  access_test.run(play, set_up_users, [
    :shared("/_calls/account/join"),
    :shared("/_calls/reset/*"),
    :shared("/_calls/threads/list"),
    :shared("/_calls/threads/heading"),
    :shared("/_calls/posts/page"),
    :shared("/_calls/posts/excerpt"),
    :shared("/_calls/posts/reply"),
    :shared("/_calls/room/of"),
    :shared("/_calls/moderation/log"),

    // Anyone may report any post.
    :shared_input("POST /_calls/requests/report", "thread_id"),

    // Anyone may keep a bookmark in any thread.
    :shared_input("POST /_calls/reading/mark", "thread_id"),
    :shared_input("POST /_calls/reading/mark_all", "thread_id"),
  ])
}

// The test above lets a `:shared` route send anything. The next six play a scene twice, changing
// only a secret, and fail if any route then sends an outsider something different.
test "only moderators can tell what a member's email address is" with scenarios {
  set_time_limit(5m)
  two_worlds.run(play, worlds => {
    (admin, (bo, _)) = (signed_in("admin"), invited("bo"))
    _ = worlds.secretly_either(
      owner: admin,
      outsiders: [bo, anonymous()],
      () => admin.post_call(Server.people.invite("Ann", "ann@example.com", :member)),
      () => admin.post_call(Server.people.invite("Ann", "amy@example.com", :member)),
    )
  })
}

test "nobody can tell what a withdrawn post said" with scenarios {
  set_time_limit(5m)
  check_words_are_gone(:withdraw)
}

test "nobody can tell what a removed post said" with scenarios {
  set_time_limit(5m)
  check_words_are_gone(:remove)
}

// Even the moderator who removes the post is an outsider, since they do it without reading it.
fn check_words_are_gone(how: Takedown) {
  two_worlds.run(play, worlds => {
    (ann, bo, admin) = (joined("ann"), joined("bo"), signed_in("admin"))
    outsiders = [copy bo, copy admin, anonymous()]
    id = thread_by([bo])
    _ = worlds.secretly_either(
      owner: ann,
      outsiders: outsiders,
      () => ann.post_call(replying(id, "I love it")),
      () => ann.post_call(replying(id, "I hate it")),
    )
    _ = bo.send(replying(id, answers: 2))
    bo.send(Server.requests.report(id, 2, "Unkind"))
    _ = ann.send(Server.posts.page(id, 1))
    (if how is :withdraw { ann } else { admin }).send(Server.posts.take_down(id, 2, how))
    for outsider in outsiders {
      _ = outsider.post_call(Server.threads.list(:latest, "love", ""))
    }

    try_answers(outsiders, id, 2, id_of(admin, "bo"))
    set_passwords(admin, outsiders)
  })
}

test "nobody can tell whether someone has read a thread" with scenarios {
  set_time_limit(5m)
  two_worlds.run(play, worlds => {
    (ann, admin) = (joined("ann"), signed_in("admin"))
    id = thread_by([admin])
    _ = worlds.secretly(
      owner: ann,
      outsiders: [admin],
      () => ann.post_call(Server.reading.mark(id, 1)),
    )
    _ = admin.send(Server.threads.list(:unread, "", ""))
    try_answers([admin], id, 1, id_of(admin, "ann"))
    set_passwords(admin, [admin])
  })
}

test "no other member can tell that someone has asked for room, or been declined" with scenarios {
  set_time_limit(5m)
  two_worlds.run(play, worlds => {
    ((ann, ann_id), bo, admin) = (invited("ann"), joined("bo"), signed_in("admin"))
    (id, other) = (thread_by([ann, bo, ann, bo, ann, bo]), thread_by([ann, ann, ann]))
    _ = worlds.secretly(owner: ann, outsiders: [bo], () => {
      ann.send(Server.requests.ask(other, ""))
      admin.send(Server.queue.decline(other, 3, ann_id))
      ann.post_call(Server.requests.ask(id, "We're nearly done"))
    })

    bo.send(Server.requests.ask(id, ""))
    bo.send(Server.requests.report(id, 5, "Unkind"))
    try_answers([bo], id, 5, ann_id)
    _ = bo.send(Server.threads.list(:unread, "", ""))
    set_passwords(admin, [bo])
  })
}

// Mo's queue has other items on both sides of the secret ones, in case it numbers them. One is
// Bo's, so that it has his line of other reports.
test "neither its author, who moderates, nor another member can tell that a post was reported"
    with scenarios {
  set_time_limit(5m)
  two_worlds.run(play, worlds => {
    ((mo, _), (bo, bo_id), cy) = (invited("mo", :moderator), invited("bo"), joined("cy"))
    (id, admin) = (thread_by([mo, mo, mo, cy, bo]), signed_in("admin"))
    cy.send(Server.requests.report(id, 5, "Untrue"))
    bo.send(Server.requests.report(id, 4, "Untrue"))
    _ = worlds.secretly(owner: bo, outsiders: [mo, cy], () => {
      for number in [2, 3] { bo.send(Server.requests.report(id, number, "Rude")) }
      admin.send(Server.queue.keep(id, 2, [bo_id]))
      bo.post_call(Server.requests.report(id, 1, "Rude"))
    })

    mo.send(Server.requests.ask(id, ""))
    for number in [1, 2] { try_answers([mo, cy], id, number, bo_id) }
    for outsider in [mo, cy] { _ = outsider.send(Server.threads.list(:unread, "", "")) }
    mo.send(Server.posts.take_down(id, 3, :withdraw))
    _ = thread_by([mo])
    set_passwords(admin, [mo, cy])
  })
}

// An answer's arguments have to agree with one another, so two_worlds can't find them by itself.
fn try_answers(outsiders: [TestClient], thread_id: Str, number: Int, sender_id: Str) {
  for outsider in outsiders {
    _ = outsider.post_call(Server.queue.set_share(thread_id, number, sender_id, Edit.of(3, 9)))
    _ = outsider.post_call(Server.queue.exempt(thread_id, number, sender_id))
    _ = outsider.post_call(Server.queue.decline(thread_id, number, sender_id))
    _ = outsider.post_call(Server.queue.keep(thread_id, number, [sender_id]))
    _ = outsider.post_call(Server.queue.remove(thread_id, number, [sender_id]))
  }
}

// two_worlds can't make up a mailed code, so this has each outsider use a real one.
fn set_passwords(admin: TestClient, outsiders: [TestClient]) {
  for i, outsider in outsiders {
    since = checkpoint()
    admin.send(Server.people.invite("Guest {i}", "guest{i}@example.com", :member))
    outsider.send(Server.reset.set_password(mailed_code("guest{i}", since), "a-password"))
  }
}

// List what a lower role may use after `except`, so that a route that's added later is refused too.
const only_for_admins = """
  /_calls/people/* except /_calls/people/list /_calls/people/invite /_calls/people/withdraw
  /_calls/people/set_disabled
  """

const only_for_members = """
  /_calls/* except /_calls/account/join /_calls/account/sign_in /_calls/reset/* /_calls/session
  /_calls/sign_out
  """

// This is called for each of two users, on one server. If the test can't make an export work, it
// prints a line to add here, and a release waits for that.
fn set_up_users(name: Str) -> Customer {
  (user, signed_out, admin) = (joined(name), joined("old-{name}"), signed_in("admin"))
  expect signed_out.post("/_calls/sign_out", "").status() == 204
  ((moderator, _), (leaver, leaver_id)) =
    (invited("moderator-{name}", :moderator), invited("left-{name}", :moderator))
  thread_id = thread_by([user, user])
  user.send(Server.posts.take_down(thread_id, 1, :withdraw))
  moderator.send(Server.posts.take_down(thread_id, 2, :remove))
  user.send(Server.requests.report(thread_by([moderator]), 1, "{name} objects."))
  user.send(Server.requests.ask(thread_by([user, user, user]), "{name} has more to say."))
  Customer {
    people: [user],
    staff: [copy admin, copy moderator],  // They may see every user's data.
    staff_only: [
      "/_calls/people/*",
      "/_calls/moderation/* except /_calls/moderation/log",
      "/_calls/queue/*",
      "/_calls/room/who_would_wait",
    ],
    refused: [
      (signed_out, only_for_members),
      (anonymous(), only_for_members),
      (moderator, only_for_admins),
    ],
    leavers: [(leaver, admin.new_call(Server.people.set_disabled(leaver_id, true)))],
  }
}
