// A page of a thread's posts, with a line where the reader left off.
import tab
import ../../share/paging
import ../../src/posts { PostPage }
import ../../src/reading
import ../../src/room { Place }
import ./colors
import ./links
import ./post_card { PostCard }

pub view PostList(
  thread_id: Text,
  page: PostPage,
  post_count: Int,
  places: List<Place>,
  last_read: Int,
  on.answer: Int,
) {
  live color_of = colors.for_places(places)
  live last_shown = page.posts.last()?.number else 0
  live skipped = paging.unread_before(page.number, last_read)

  // This keeps its first value, so the line stays put when the bookmark moves.
  var left_off_at = last_read

  task move_bookmark {
    run while tab.visible and @skipped == 0 and @last_shown > last_read
    restart on @last_shown

    // A bookmark that isn't saved only leaves posts unread, which isn't worth an interruption.
    await Server.reading.mark(thread_id, @last_shown) catch _ {}
  }

  <div tabindex="-1">
    if @skipped > 0 {
      <div class="alert skipped">
        <p>
          "{@skipped.with_noun("earlier post is", "earlier posts are")} unread. "
          <a href={links.to_post(thread_id, last_read + 1)}>"Go to post {last_read + 1}"</a>
        </p>
        <button class="small" on.click={await Server.reading.mark_all(thread_id, post_count)}>
          "Mark all as read"
        </button>
      </div>
    }
    for post in page.posts {
      if @left_off_at > 0 and post.number == @left_off_at + 1 and not post.is_mine {
        <p class="new-line">"New since you last looked"</p>
      }
      <PostCard
        thread_id={thread_id}
        post={post}
        color={@color_of.get(post.author_id)}
        on.answer={on.answer(post.number)}
      />
    }
  </div>
}
