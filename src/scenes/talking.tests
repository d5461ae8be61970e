import test_tabs { css }
import server/scenarios { becomes_true, wait }
import ../account { joined }
import ../main { play }
import ../posts
import ../threads { starting, thread_by }
import ./tab_helpers { post_reply }

with scenarios, test_tabs

test "one member starts a thread, and sees another's reply arrive" {
  play(() => {
    ann = joined("ann").open_tab("/")
    ann.click("Start a thread")
    ann.type("Title", "Bike lanes")
    ann.type("Opening post", "Do we need one?")
    ann.click("Start thread")

    bo = joined("bo").open_tab("/")
    bo.click("Bike lanes")
    post_reply(bo, "We need two.")
    expect bo.value("Your reply") == ""
    expect becomes_true(3s, () => ann.texts(css(".words")) == ["Do we need one?", "We need two."])
    expect ann.texts(css(".author")) == ["ann", "bo"]
    expect ann.has_text(css("hgroup"), "Started by ann") and ann.has_text(css("hgroup"), "2 posts")
  })
}

test "a blank or overlong reply is explained, and what was typed stays" {
  play(() => {
    ann = joined("ann")
    tab = ann.open_tab("/threads/{thread_by([ann])}")
    text = each(" \u{2003}", "a".repeat(5_001))
    tab.paste("Your reply", text)
    tab.click("Post reply")
    expect tab.is_visible("Write something, in up to 5,000 characters.")
    expect tab.value("Your reply") == text
  })
}

test "a reply is posted once, whatever the network does" {
  play(() => {
    ann = joined("ann")
    tab = ann.open_tab("/threads/{thread_by([ann])}")
    tab.set_network(each(:lost_request(1), :lost_reply(1), :repeat(5s)))
    post_reply(tab, "Once")
    wait(45s)
    expect tab.texts(css(".words")) == ["Post 1", "Once"]
  })
}

test "a draft is still there the next day" {
  play(() => {
    ann = joined("ann")
    address = "/threads/{thread_by([ann, ann, ann])}"
    tab = ann.open_tab(address)
    tab.click("Answer post 2")
    tab.type("Your reply", "And another thing")
    wait(5s)
    tab.close()
    wait(30h)
    next_day = ann.open_tab(address)
    expect next_day.value("Your reply") == "And another thing"
    expect next_day.texts(css("form .excerpt")) == ["To ann: Post 2"]
  })
}

test "a thread that hasn't been started is still there the next day" {
  play(() => {
    ann = joined("ann")
    tab = ann.open_tab("/new")
    tab.type("Title", "Bike lanes")
    tab.type("Opening post", "An evening's work")
    wait(5s)
    tab.close()
    wait(30h)
    next_day = ann.open_tab("/new")
    expect next_day.value("Title") == "Bike lanes"
    next_day.click("Start thread")
    expect next_day.texts(css(".words")) == ["An evening's work"]
    next_day.visit("/new")
    expect next_day.value("Opening post") == ""
  })
}

test "a new thread's overlong title is explained, and Cancel clears the form" {
  play(() => {
    tab = joined("ann").open_tab("/new")
    tab.paste("Title", "a".repeat(121))
    tab.type("Opening post", "Never mind")
    tab.click("Start thread")
    expect tab.is_visible("Enter a title of up to 120 characters.")
    tab.click("Cancel")
    tab.click("Start a thread")
    expect tab.value("Title") == "" and tab.value("Opening post") == ""
  })
}

test "a reply that begins a new page takes its author there" {
  play(() => {
    people = ["ann", "bo", "cy", "di"].map(name => joined(name))
    id = thread_by(List.filled_by(25, i => copy people[i % 4]))
    tab = joined("ed").open_tab("/threads/{id}")
    post_reply(tab, "Post 26")
    expect tab.texts(css(".words")) == ["Post 26"]
    tab.click("Previous page")
    expect tab.texts(css(".words")) == List.filled_by(25, i => "Post {i + 1}")
    tab.visit("/threads/{id}?page=99")
    expect tab.texts(css(".words")) == ["Post 26"]
  })
}

test "a wrong address says that there's no such thread" {
  play(() => {
    expect joined("ann").open_tab("/threads/nowhere").is_visible("There's no such thread.")
  })
}

test "a post shows quotes and links, and any markup as plain text" {
  play(() => {
    ann = joined("ann")
    id = ann.send(starting("Maps", "> Where?\n<b>Here</b>: https://example.org/map."))
    tab = ann.open_tab("/threads/{id}")
    expect tab.texts(css(".words blockquote")) == ["Where?"]
    expect tab.texts(css(".words p")) == ["<b>Here</b>: https://example.org/map."]
    expect tab.attribute(css(".words a"), "href") == "https://example.org/map"
  })
}

test "http:// and https:// with no address after them are plain text" {
  play(() => {
    ann = joined("ann")
    body = "Type http:// or https://. See https://example.com/a."
    tab = ann.open_tab("/threads/{ann.send(starting("Maps", body))}")
    expect tab.texts(css(".words a")) == ["https://example.com/a"]
    expect tab.texts(css(".words p")) == [body]
  })
}

test "an answer shows the post that it answers, until that's withdrawn" {
  play(() => {
    (ann, bo) = (joined("ann"), joined("bo"))
    id = thread_by([bo, ann, ann])
    tab = bo.open_tab("/threads/{id}")
    tab.click("Answer post 3")
    tab.click("Don't answer post 3")
    post_reply(tab, "To everyone")
    wait(1s)
    tab.click("Answer post 2")
    expect tab.is_focused("Your reply")
    post_reply(tab, "To Ann")
    expect tab.texts(css(".excerpt")) == ["To ann: Post 2"]
    expect tab.attribute(css("#post-5 .excerpt"), "href") == "/threads/{id}?page=1#post-2"

    ann.send(Server.posts.take_down(id, 2, :withdraw))
    expect becomes_true(3s, () => tab.is_visible("To ann: a post that was taken down"))
  })
}

test "an answer is posted even if the opening post is withdrawn while it's being written" {
  play(() => {
    ann = joined("ann")
    id = thread_by([ann])
    tab = joined("bo").open_tab("/threads/{id}")
    tab.click("Answer post 1")
    tab.type("Your reply", "Too late?")
    ann.send(Server.posts.take_down(id, 1, :withdraw))
    wait(3s)
    tab.click("Post reply")
    expect tab.texts(css("#post-2 .excerpt")) == ["To ann: a post that was taken down"]
    expect tab.texts(css("#post-2 .words")) == ["Too late?"]
    expect tab.texts(css("h1")) == ["Bike lanes"] and tab.has_text(css("hgroup"), "Started by ann")
    expect ann.open_tab("/?filter=mine").texts(css(".threads h2")) == ["Bike lanes"]
  })
}
