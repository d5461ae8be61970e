// What a thread's screen and the queue say about taking a post down.
import widgets/dialog
import ../../src/access { Takedown }

pub table verb_for(how: Takedown) -> Str {
  :withdraw => "Withdraw"
  :remove   => "Remove"
}

pub fn confirm(how: Takedown, number: Int) -> Bool {
  await dialog.confirm(
    "{verb_for(how)} post {number}?",
    detail: "Its words can't be brought back, and it still counts as a turn.",
    accept: verb_for(how),
    is_destructive: true,
  )
}
