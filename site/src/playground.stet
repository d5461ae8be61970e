// A make-believe thread to try slow mode in. It runs the same rule as the server.
import ../../share/pace { Turn, usual_share }
import ../../src/room { Place }
import ./colors
import ./strip { SmallStrip }

const cast: List<Text> = ["Ann", "Bo", "Cal", "Dev"]

fn places_of(names: [Text]) -> List<Place> {
  List.filled_by(names.size, i => {
    Place { number: i + 1, author_id: names[i], author: names[i], is_taken_down: false }
  })
}

pub view Playground() {
  var now = Moment.epoch()
  var recent = ["Bo", "Ann", "Cal", "Bo", "Dev", "Ann", "Cal", "Dev"].map(name => Turn {
    author_id: name,
    at: Moment.epoch(),
  })

  live color_of = colors.for_places(places_of(cast))

  fn post_as(name: Str) {
    @recent = pace.followed_by(@recent, [Turn { author_id: name, at: @now }])
  }

  <div class="card stack playground">
    <div class="row">
      <strong>"Try it, with a share of {usual_share}"</strong>
      <button class="ghost small end" on.click={@now = @now + pace.day}>"Let a day pass"</button>
    </div>
    <SmallStrip places={places_of(@recent.map(turn => turn.author_id))} color_of={@color_of}/>
    <div class="cast">
      for name in cast {
        wait = pace.wait_for(@recent, name, usual_share, @now)
        <div class="person voice-{@color_of[name]}">
          <button disabled={wait is not none} on.click={post_as(name)}>"Post as {name}"</button>
          <small role="status">
            if wait is some(it) {
              "Waits for {it.posts_needed.with_noun("post", "posts")}"
            } else {
              "Free to post"
            }
          </small>
        </div>
      }
    </div>
  </div>
}
