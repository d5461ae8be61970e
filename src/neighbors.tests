// A forum with a few days of talk in it, for looking at the screens. README.md shows how.
import server/scenarios { TestClient, wait }
import ./moderation { changing_share }
import ./people { invited }
import ./posts { replying }
import ./threads { starting }

// Theo is waiting in the thread about Mill Road, Priya is exempt there, and Maya moderates.
pub data Neighbors { theo: TestClient, priya: TestClient, maya: TestClient, mill_road: Text }

pub fn neighbors() -> Neighbors {
  (maya, _) = invited("maya", :moderator, full_name: "Maya Lindqvist")
  (priya, priya_id) = invited("priya", full_name: "Priya Raman")
  (theo, _) = invited("theo", full_name: "Theo Brandt")
  (june, _) = invited("june", full_name: "June Okafor")
  (omar, _) = invited("omar", full_name: "Omar Haddad")

  ladder = omar.send(starting("Does anyone have a long ladder?", "It's for the gutters."))
  say(june, ladder, "It's behind the shed. Help yourself.")
  wait(30h)

  seeds = june.send(starting("Spring seed swap: what are you bringing?", "I have beans."))
  for grower in [omar, maya, june, theo, priya, omar] { say(grower, seeds, "Tomatoes, mostly.") }

  mill_road = theo.send(
    starting(
      "Should Mill Road close to cars on Sundays?",
      "The council is asking for views until the end of the month: https://example.org/mill-road.\n\nI'm all for it. It's the only flat street where children could learn to ride a bike.",
    )
  )
  _ = maya.send(changing_share(mill_road, 3, 4))
  say(june, mill_road, "I like it, but the bakery gets its flour on Sunday mornings.")
  say(theo, mill_road, "They could use the back lane. I measured it, and a van fits.")
  say(theo, mill_road, "And honestly, anyone who drives there could walk.")
  say(
    omar,
    mill_road,
    "> anyone who drives there could walk\nMy mother can't. How would she get to the pharmacy?",
  )
  theo.send(Server.posts.take_down(mill_road, 4, :withdraw))
  maya.send(Server.moderation.exempt(mill_road, priya_id))
  say(priya, mill_road, "I'm from the council's streets team. Permit holders could still drive in.")
  say(priya, mill_road, "Deliveries would be allowed until ten, so the flour is safe.", answers: 2)
  say(maya, mill_road, "Thanks, Priya. I'd like to hear from anyone who lives on the side streets.")
  say(
    theo,
    mill_road,
    "You're right, Omar, and I'm sorry. Could we try it for a month?",
    answers: 5,
  )
  Neighbors { theo, priya, maya, mill_road }
}

fn say(author: TestClient, thread_id: Str, words: Str, answers: Int? = none) {
  wait(17m)
  _ = author.send(replying(thread_id, words, answers: answers))
}
