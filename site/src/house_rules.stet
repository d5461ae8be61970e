// The rules of one thread, and what moderators have done to them.
import locale
import ../../src/moderation { ShownEntry }
import ../../src/room { Room }

pub view HouseRules(room: Room, log: List<ShownEntry>) {
  <section class="card stack house-rules member-text">
    <h2>"In this thread"</h2>
    <p>
      "Anyone who has {room.share} of the last ten posts waits for others to speak, or for a day."
    </p>
    if not room.exempt.is_empty() {
      <p>
        "Here to answer questions, with no wait: "
        <strong>{locale.list(room.exempt.map(voice => voice.name))}</strong>
      </p>
    }
    if not log.is_empty() {
      <ul class="log" aria-label="What moderators have done">
        for entry in log {
          <li>
            <span>{entry.sentence}</span>
            <time datetime="{entry.at}">{locale.date_time(entry.at)}</time>
          </li>
        }
      </ul>
    }
  </section>
}
