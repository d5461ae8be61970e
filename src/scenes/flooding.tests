import tasks
import server/scenarios { kill, start, wait }
import ../account { joined, signed_in }
import ../main { play }
import ../moderation
import ../people { invited }
import ../posts { replying }
import ../threads { starting, thread_by }

with scenarios

test "one member can't go on starting threads until the server is full" {
  set_time_limit(2m)
  play(() => {
    ann = joined("ann")
    replies = List.filled_by(1_050, _ => ann.post_call(starting("Spam", "Spam")))
    expect replies.count(it => it.status() == 200) == 1_000
    _ = thread_by([joined("bo")])
  })
}

test "an exempt person gets a day's 1,000 posts, and only midnight brings more" {
  set_time_limit(2m)
  play(() => {
    (eve, eve_id) = invited("eve")
    id = thread_by([eve])
    signed_in("admin").send(Server.moderation.exempt(id, eve_id))
    for number in 2..=999 { expect eve.send(replying(id)) == number }
    at_once = tasks.map_index(3, _ => eve.post_call(replying(id)).status())
    expect at_once.sorted() == [200, 400, 400]

    eve.send(Server.posts.take_down(id, 1_000, :withdraw))
    kill()
    start([])
    wait(14h + 50m)  // A scene starts just after 09:00 UTC.
    expect eve.send(replying(id)) fails e
      and e.message.ends_with("the limit of 1,000 posts a day. It starts again in 10 minutes.")
    wait(10m)
    expect eve.send(replying(id)) == 1_001
  })
}
