import server/scenarios
import ../account { joined }
import ../main { play }
import ../threads

with scenarios

test "one member can't go on starting threads until the server is full" {
  set_time_limit(2m)
  play(() => {
    ann = joined("ann")
    replies = List.filled_by(1_050, _ => ann.post_call(Server.threads.start("Spam", "Spam")))
    expect replies.count(it => it.status() == 200) == 1_000
  })
}
