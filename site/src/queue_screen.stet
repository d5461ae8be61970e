// The moderators' queue. For anyone else the query is refused, and they get the error page.
import router
import extra/data_table/pagination { Pagination }
import ../../src/queue
import ./layout { Shell }
import ./queue_item { QueueItem }

view QueueScreen(page: Int = 1) at "/queue" in Shell {
  live shown = await Server.queue.page(page)

  <title>"Queue"</title>
  <main class="flow narrow">
    <hgroup>
      <h1>"Queue"</h1>
      <p>"What members have asked of the moderators, oldest first."</p>
    </hgroup>
    <div class="stack" tabindex="-1">
      if @shown.items.is_empty() { <p class="empty">"Nothing is waiting for you."</p> }
      for item in @shown.items { <QueueItem item={item} reader_id={@shown.reader_id}/> }
    </div>
    if @shown.page_count > 1 {
      <Pagination
        page={@shown.number}
        page_count={@shown.page_count}
        on.change={router.push("/queue?page={value}")}
      />
    }
  </main>
}
