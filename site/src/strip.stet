// A thread's last ten posts, as a row of tiles in their authors' colors. The newest is at the end,
// so each post slides the rest along by one.
import locale
import ../../share/pace
import ../../src/room { Place, Room }
import ./colors
import ./links
import ./wait_words { more_posts }

pub view Strip(thread_id: Text, room: Room, ...section) {
  live needed = if room.me.standing is :waiting(wait) { wait.posts_needed } else { 0 }

  <section class="strip" aria-label="The last ten posts" ...>
    <Tiles
      thread_id={thread_id}
      places={room.places}
      share={room.share}
      reader_id={room.me.id}
      needed={@needed}
    />
    if @needed > 0 {
      <p>
        "You can post after {more_posts(@needed)}, which will slide the underlined part off, or a day after your last."
      </p>
    }
  </section>
}

// Someone who waits for three posts is waiting for the first three places to slide off.
pub view Tiles(thread_id: Text, places: List<Place>, share: Int, reader_id: Text, needed: Int) {
  live color_of = colors.for_places(places)
  live vacancies = pace.window - places.size

  <div class="caption">
    <span>"The last ten posts"</span>
    <span class="share">"Share: {share} of 10 each"</span>
  </div>
  <ol>
    for i in 0..@vacancies key i {
      <li class="vacant" class.must-pass={i < needed} aria-hidden="true"></li>
    }
    for i, place in places {
      <li class="voice-{@color_of[place.author_id]}" class.must-pass={@vacancies + i < needed}>
        <Tile thread_id={thread_id} place={place} is_mine={place.author_id == reader_id}/>
      </li>
    }
  </ol>
}

view Tile(thread_id: Text, place: Place, is_mine: Bool) {
  live note = if place.is_taken_down { ", taken down but still counted" } else { "" }
  live label = "Post {place.number} by {place.author}{@note}"

  <a
    class="tile"
    class.mine={is_mine}
    class.taken-down={place.is_taken_down}
    href={links.to_post(thread_id, place.number)}
    aria-label={@label}
    data-tip={@label}
  >
    <span class.name={not is_mine}>
      if is_mine { "You" } else { {first_name(place.author)} }
    </span>
  </a>
}

// You is a name too, and mustn't be taken for the reader.
fn first_name(name: Str) -> Text {
  (first, _) = name.cut(' ')
  if first.equals_no_case_ascii("you") { "“{first}”" } else { first }
}

// The same without its names, for the list of threads. `color_of` has each author's color, by id.
pub view SmallStrip(places: List<Place>, color_of: Map<Text, Int>) {
  live authors = locale.list(places.map(place => place.author))

  <div class="small-strip" role="img" aria-label="The latest posts are by {@authors}">
    for i in 0..pace.window - places.size key i { <span class="vacant"></span> }
    for place in places {
      <span class="voice-{color_of[place.author_id]}" class.taken-down={place.is_taken_down}></span>
    }
  </div>
}
