// What several scenes do in a tab, or read from one. A helper that calls the server is beside the
// module that it calls, as `replying` is in src/posts.tests. No scene imports another.
import test_tabs { BrowserTab, css }

pub fn post_reply(tab: BrowserTab, text: Str) {
  tab.type("Your reply", text)
  tab.click("Post reply")
}

// Answers the question that a Remove button asks.
pub fn confirm_remove(tab: BrowserTab) { tab.click(css("dialog button", text: "Remove")) }

// Returns the words of the top bar's link to the queue, or "" if there's none.
pub fn queue_link(tab: BrowserTab) -> Text { tab.texts(css("nav a[href='/queue']")).join("") }
