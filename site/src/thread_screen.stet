// One thread, a page of posts at a time.
import router
import extra/data_table/pagination { Pagination }
import widgets/relative_time { RelativeTime }
import ../../src/posts
import ../../src/room
import ../../src/threads
import ./colors
import ./layout { Shell }
import ./post_card { PostCard }
import ./reply_form { ReplyForm }
import ./strip { Strip }
import ./voices { Voices }

view ThreadScreen(id: Text, page: Int = 1) at "/threads/{id}" in Shell {
  live heading = await Server.threads.heading(id)
  live shown = await Server.posts.page(id, page)
  live room = await Server.room.of(id)
  live color_of = colors.for_places(@room.places)

  <title>{@heading.title}</title>
  <main>
    <hgroup>
      <h1>{@heading.title}</h1>
      <p>
        "Started by {@heading.starter} "
        <RelativeTime at={@heading.started_at} is_past={true}/>
        " · {@heading.post_count.with_noun("post", "posts")}"
      </p>
    </hgroup>
    <div class="conversation">
      <Strip thread_id={id} room={@room} class="pinned"/>
      <div class="posts">
        for post in @shown.posts {
          <PostCard thread_id={id} post={post} color={@color_of.get(post.author_id)}/>
        }
      </div>
      if @shown.page_count > 1 {
        <Pagination
          page={@shown.number}
          page_count={@shown.page_count}
          on.change={router.push("/threads/{id}?page={value}")}
        />
      }
      <ReplyForm thread_id={id} room={@room}/>
    </div>
    <aside>
      <Voices room={@room}/>
    </aside>
  </main>
}
