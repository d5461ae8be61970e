// One item in the queue, with the answers that a moderator can give it.
import widgets/relative_time { RelativeTime }
import ../../src/queue { Item, ReportedPost }
import ./links
import ./post_body { PostBody }
import ./post_card { confirm_takedown }

pub view QueueItem(item: Item) {
  <article class="card stack item">
    match item.details {
      :reports(post) => <Reports item={item} post={post}/>
    }
  </article>
}

view Heading(item: Item, children: view()) {
  <hgroup>
    <h2>children()</h2>
    <p>
      <a href={links.to_post(item.thread_id, item.number)}><bdi>{item.title}</bdi></a> " · "
      <RelativeTime at={item.at} is_past={true}/>
    </p>
  </hgroup>
}

view Reports(item: Item, post: ReportedPost) {
  live reporter_ids = post.reports.map(report => report.reporter_id)
  live which = "post {item.number} in {item.title}"

  <Heading item={item}>"Post {item.number} by " <bdi>{post.author}</bdi> " was reported"</Heading>
  <div class="words"><PostBody body={post.words}/></div>
  <ul class="reasons">
    for report in post.reports {
      <li><strong><bdi>{report.reporter}</bdi> ": "</strong><bdi>{report.reason}</bdi></li>
    }
  </ul>
  <div class="row">
    <button
      class="danger"
      aria-label="Remove {@which}"
      on.click={
        if await confirm_takedown("Remove", item.number) {
          await Server.queue.remove(item.thread_id, item.number, @reporter_ids)
        }
      }
    >
      "Remove"
    </button>
    <button aria-label="Keep {@which}" on.click={await Server.queue.keep(item.thread_id, item.number, @reporter_ids)}>
      "Keep"
    </button>
  </div>
}
