// The key to the strip: each person in it, how much they have, and whether they're waiting.
import avatar { Avatar }
import ../../src/room { Room, Standing, Voice }
import ./colors

pub view Voices(room: Room) {
  live color_of = colors.for_places(room.places)

  <section class="card stack">
    <h2>"Who has the room"</h2>
    <ul class="voices">
      for voice in room.voices {
        <li class="voice-{@color_of[voice.id]}">
          <VoiceRow voice={voice} share={room.share} is_me={voice.id == room.me.id}/>
        </li>
      }
    </ul>
  </section>
}

view VoiceRow(voice: Voice, share: Int, is_me: Bool) {
  <Avatar name={voice.name}/>
  <div class="figures">
    <span class="name">
      {voice.name} if is_me { " (you)" }
    </span>
    <StandingBadge standing={voice.standing}/>
    <span class="count">"{voice.posts} of 10"</span>
  </div>
  <div class="meter" aria-hidden="true">
    <div class="fill" style.width="{voice.posts * 10}%"></div>
    if voice.standing is not :exempt { <div class="limit" style.width="{share * 10}%"></div> }
  </div>
}

view StandingBadge(standing: Standing) {
  if standing is :exempt { <span class="badge success">"Answering"</span> }
  if standing is :waiting(_) { <span class="badge warning">"Waiting"</span> }
}
