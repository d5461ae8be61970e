// One thread in the list.
import widgets/relative_time { RelativeTime }
import ../../src/threads { ListedThread }
import ./standing { more_posts }
import ./strip { SmallStrip }

pub view ThreadRow(thread: ListedThread) {
  <li class="card">
    <div class="about">
      <div class="title">
        <h2><a href="/threads/{thread.id}">{thread.title}</a></h2>
        <Badges thread={thread}/>
      </div>
      <p class="latest">
        "{thread.post_count.with_noun("post", "posts")} · Latest by {thread.last_author} · "
        <RelativeTime at={thread.last_post_at} is_past={true}/>
      </p>
    </div>
    <SmallStrip places={thread.places}/>
  </li>
}

view Badges(thread: ListedThread) {
  if thread.standing is :exempt { <span class="badge success">"You're answering"</span> }
  if thread.standing is :waiting(wait) {
    <span class="badge warning">"Waiting for {more_posts(wait.posts_needed)}"</span>
  }
}
