// Tells the member where they stand in a thread, and exactly what would free them if they wait.
import icons { Icon }
import locale
import ../../share/pace { Wait }
import ../../src/room { Room }
import ../../src/state { Status }
import ./wait_words { more_posts, next_whole_minute }

pub view YourStanding(room: Room, on.ask) {
  live so_far =
    "You have {room.me.posts} of the last ten posts, and the share here is {room.share}."

  <div class="standing" role="status">
    match room.me.standing {
      :exempt => <p>"You're here to answer questions, so you never wait in this thread."</p>
      :free => <p>
        {@so_far}
        if room.wait_after_reply is some(count) {
          <strong>" After this reply you'll wait for {more_posts(count)}, or a day."</strong>
        }
      </p>
      :waiting(wait) => <div class="waiting">
        <h2>
          if room.is_everyone_waiting {
            "Everyone here is waiting"
          } else {
            "Time to let others speak"
          }
        </h2>
        <p>"{@so_far} You can post again as soon as either of these happens."</p>
        <WaysOut wait={wait}/>
        <div class="asking">
          if room.my_ask is some(status) {
            <p>{news_of_ask(status)}</p>
          } else {
            <button type="button" on.click={on.ask()}>
              <Icon name={icons.hand}/>"Ask a moderator for room"
            </button>
          }
        </div>
      </div>
    }
  </div>
}

table news_of_ask(status: Status) -> Str {
  :open     => "You've asked a moderator for room."
  :declined => "A moderator declined your request."
  else      => "You can ask for room again after your next post here."
}

view WaysOut(wait: Wait) {
  <ul class="ways">
    <li>
      <Icon name={icons.messages_square}/>
      <strong>{more_posts(wait.posts_needed)}</strong>
      <small>"Anyone else's posts in this thread count."</small>
    </li>
    <li>
      <Icon name={icons.hourglass}/>
      <strong>{locale.date_time(next_whole_minute(wait.until))}</strong>
      <small>"That's a day after your last post."</small>
    </li>
  </ul>
}
