// One thread in the list.
import widgets/relative_time { RelativeTime }
import ../../src/threads { ListedThread }
import ./colors
import ./links
import ./strip { SmallStrip }
import ./wait_words { more_posts }

pub view ThreadRow(thread: ListedThread) {
  <li class="card member-text">
    <div class="about">
      <div class="title">
        <h2><a href={place_to_open(thread)}>{thread.title}</a></h2>
        <Badges thread={thread}/>
      </div>
      <p class="latest">
        "{thread.post_count.with_noun("post", "posts")} · Latest by "
        <bdi>{thread.last_author}</bdi> " · "
        <RelativeTime at={thread.last_post_at} is_past={true}/>
      </p>
    </div>
    <SmallStrip places={thread.places} color_of={colors.for_places(thread.places)}/>
  </li>
}

// A thread opens at the first post that hasn't been read, or at its last if they all have.
fn place_to_open(thread: ListedThread) -> Href {
  number = min(thread.last_read + 1, thread.post_count)
  if number == 1 { "/threads/{thread.id}" } else { links.to_post(thread.id, number) }
}

view Badges(thread: ListedThread) {
  if thread.last_read == 0 {
    <span class="badge primary">"New"</span>
  } else if thread.last_read < thread.post_count {
    <span class="badge primary">"{thread.post_count - thread.last_read} new"</span>
  }
  if thread.standing is :exempt { <span class="badge success">"You're answering"</span> }
  if thread.standing is :waiting(wait) {
    <span class="badge warning">"Waiting for {more_posts(wait.posts_needed)}"</span>
  }
}
