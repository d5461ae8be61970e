// One item in the queue, with the answers that a moderator can give it.
import calls { Edit }
import icons { Icon }
import locale
import widgets/menus
import widgets/relative_time { RelativeTime }
import ../../src/other_reports { Tally }
import ../../src/queue { Item, ReportedPost, ShownAsk }
import ./links
import ./post_body { PostBody }
import ./strip { Tiles }
import ./takedown
import ./wait_words { more_posts, next_whole_minute }

pub view QueueItem(item: Item, reader_id: Text) {
  <article class="card stack item member-text">
    match item.details {
      :ask(ask) => <Ask item={item} ask={ask} reader_id={reader_id}/>
      :reports(post) => <Reports item={item} post={post}/>
    }
  </article>
}

view Heading(item: Item, children: view()) {
  <hgroup>
    <h2>children()</h2>
    <p>
      <a href={links.to_post(item.thread_id, item.number)}><bdi>{item.title}</bdi></a> " · "
      <RelativeTime at={item.at} is_past={true}/>
    </p>
  </hgroup>
}

view Ask(item: Item, ask: ShownAsk, reader_id: Text) {
  live until = locale.date_time(next_whole_minute(ask.wait.until))

  <Heading item={item}><bdi>{ask.asker}</bdi> " asks for room"</Heading>
  if not ask.note.is_blank() { <div class="words">{ask.note}</div> }
  <div class="tiles">
    <Tiles
      thread_id={item.thread_id}
      places={ask.places}
      share={ask.share}
      reader_id={reader_id}
      needed={ask.wait.posts_needed}
    />
  </div>
  <div class="row">
    <span class="wait">"Waiting for {more_posts(ask.wait.posts_needed)}, or until {@until}."</span>
    if ask.is_everyone_waiting {
      <span class="badge warning">"Everyone here is waiting"</span>
    }
  </div>
  <AnswersToAsk item={item} ask={ask}/>
}

view AnswersToAsk(item: Item, ask: ShownAsk) {
  live whom = "{ask.asker} in {item.title}"

  <div class="row">
    if not ask.freeing_shares.is_empty() {
      <menus.Menu aria-label="Set share for {@whom}">
        view label() { "Set share" <Icon name={icons.chevron_down}/> }
        for share in ask.freeing_shares {
          <menus.MenuItem
            on.click={
              _ = await Server.queue.set_share(
                item.thread_id,
                item.number,
                ask.asker_id,
                Edit.of(ask.share, share),
              )
            }
          >
            "{share} of 10"
          </menus.MenuItem>
        }
      </menus.Menu>
    }
    <button
      aria-label="Exempt {@whom}"
      on.click={await Server.queue.exempt(item.thread_id, item.number, ask.asker_id)}
    >
      "Exempt"
    </button>
    <button
      aria-label="Decline {@whom}"
      on.click={await Server.queue.decline(item.thread_id, item.number, ask.asker_id)}
    >
      "Decline"
    </button>
  </div>
}

view Reports(item: Item, post: ReportedPost) {
  live reporter_ids = post.reports.map(report => report.reporter_id)
  live which = "post {item.number} in {item.title}"

  <Heading item={item}>"Post {item.number} by " <bdi>{post.author}</bdi> " was reported"</Heading>
  <div class="words"><PostBody body={post.words}/></div>
  <ul class="reasons">
    for report in post.reports {
      <li>
        <strong><bdi>{report.reporter}</bdi> ": "</strong><bdi>{report.reason}</bdi>
        <OtherReports tally={report.others}/>
      </li>
    }
  </ul>
  <div class="row">
    <button
      class="danger"
      aria-label="Remove {@which}"
      on.click={
        if await takedown.confirm(:remove, item.number) {
          await Server.queue.remove(item.thread_id, item.number, @reporter_ids)
        }
      }
    >
      "Remove"
    </button>
    <button
      aria-label="Keep {@which}"
      on.click={await Server.queue.keep(item.thread_id, item.number, @reporter_ids)}
    >
      "Keep"
    </button>
  </div>
}

view OtherReports(tally: Tally) {
  live counts = [
    (tally.open, "open"),
    (tally.kept, "kept"),
    (tally.removed, "removed"),
    (tally.withdrawn, "withdrawn"),
  ].filter(it => it.0 > 0)

  if not @counts.is_empty() {
    <small class="others muted">
      "Other reports: "
      for i, (count, state) in @counts key i {
        if i > 0 { ", " }
        <span>"{count.with_commas()} {state}"</span>
      }
    </small>
  }
}
