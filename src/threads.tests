import test_tabs { css }
import server/scenarios { wait }
import ./account { joined }
import ./main { play }

test "threads are listed, the latest first" with scenarios, test_tabs {
  play(() => {
    ann = joined("ann")
    _ = ann.send(Server.threads.start("Bike lanes"))
    wait(1m)
    _ = ann.send(Server.threads.start("Compost"))
    expect joined("bo").open_tab("/").texts(css(".threads h2")) == ["Compost", "Bike lanes"]
  })
}
