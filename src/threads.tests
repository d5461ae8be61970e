import calls { ExportCall }
import test_tabs { css }
import server/scenarios { TestClient, wait }
import ./account { joined }
import ./main { play }
import ./posts { replying }

pub fn starting(title: Title, body: Body) -> ExportCall<Text> {
  Server.threads.start(Opening { title, body })
}

// Returns the id of a thread that the first of these people has started, and the rest replied to.
pub fn thread_by(authors: [TestClient], title: Title = "Bike lanes") -> Text {
  id = authors[0].send(starting(title, "Post 1"))
  for i in 1..authors.size { _ = authors[i].send(replying(id, "Post {i + 1}")) }
  id
}

// Returns the filters whose first page has that thread.
pub fn filters_with(member: TestClient, id: Str, search: Str = "") -> List<Filter> {
  Filter.all.filter(filter => {
    member.send(Server.threads.list(filter, search, "")).threads.any(it => it.id == id)
  })
}

test "the thread with the latest post is listed first" with scenarios, test_tabs {
  play(() => {
    (ann, bo) = (joined("ann"), joined("bo"))
    ids = ["Apples", "Bees", "Compost"].map(title => {
      wait(1m)
      thread_by([ann], title)
    })

    wait(1m)
    _ = bo.send(replying(ids[1]))
    expect bo.open_tab("/").texts(css(".threads h2")) == ["Bees", "Compost", "Apples"]
  })
}
