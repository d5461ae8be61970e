// One thread, a page of posts at a time.
import router
import extra/data_table/pagination { Pagination }
import widgets/relative_time { RelativeTime }
import ../../src/posts
import ../../src/threads
import ./layout { Shell }
import ./post_card { PostCard }
import ./reply_form { ReplyForm }

view ThreadScreen(id: Text, page: Int = 1) at "/threads/{id}" in Shell {
  live heading = await Server.threads.heading(id)
  live shown = await Server.posts.page(id, page)

  <title>{@heading.title}</title>
  <main>
    <hgroup>
      <h1>{@heading.title}</h1>
      <p>
        "Started by {@heading.starter} "
        <RelativeTime at={@heading.started_at} is_past={true}/>
        " · {@heading.post_count.with_noun("post", "posts")}"
      </p>
    </hgroup>
    <div class="conversation">
      <div class="posts">
        for post in @shown.posts { <PostCard thread_id={id} post={post}/> }
      </div>
      if @shown.page_count > 1 {
        <Pagination
          page={@shown.number}
          page_count={@shown.page_count}
          on.change={router.push("/threads/{id}?page={value}")}
        />
      }
      <ReplyForm thread_id={id}/>
    </div>
  </main>
}
