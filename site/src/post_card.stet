// One post in a thread.
import avatar { Avatar }
import icons { Icon }
import locale
import widgets/relative_time { RelativeTime }
import widgets/toasts
import ../../src/access { Takedown }
import ../../src/posts { ShownPost }
import ../../src/requests
import ./excerpt_link { ExcerptLink }
import ./links
import ./post_body { PostBody }
import ./request_dialog { RequestDialog }
import ./takedown

// Only those who are in the strip have a color.
pub view PostCard(thread_id: Text, post: ShownPost, color: Int?, on.answer) {
  var is_reporting = false

  <article id="post-{post.number}" class="post member-text" tabindex="-1">
    <Avatar name={post.author} class={if color is some(number) { "voice-{number}" }}/>
    <header>
      <strong class="author">{post.author}</strong>
      <a
        class="when"
        href={links.to_post(thread_id, post.number)}
        data-tip={locale.date_time(post.at)}
      >
        "#{post.number} · "
        <RelativeTime at={post.at} is_past={true}/>
      </a>
      <div class="actions">
        if post.content is :written(_) {
          <button class="ghost small" aria-label="Answer post {post.number}" on.click={on.answer()}>
            <Icon name={icons.reply}/><span class="wide-only">"Answer"</span>
          </button>
        }
        if post.reporting is :allowed {
          <button
            class="ghost small"
            aria-label="Report post {post.number}"
            on.click={@is_reporting = true}
          >
            <Icon name={icons.flag}/><span class="wide-only">"Report"</span>
          </button>
        }
        if post.reporting is :already_sent { <span class="badge">"You reported this"</span> }
        if post.takedown is some(how) {
          <TakedownButton thread_id={thread_id} number={post.number} how={how}/>
        }
      </div>
    </header>
    if post.answers is some(excerpt) { <ExcerptLink thread_id={thread_id} excerpt={excerpt}/> }
    <div class="words">
      match post.content {
        :written(body) => <PostBody body={body}/>
        :withdrawn => <p class="gone">"Withdrawn by its author. It still counts as a turn."</p>
        :removed => <p class="gone">"Removed by a moderator. It still counts as a turn."</p>
      }
    </div>
  </article>
  if @is_reporting {
    <ReportDialog thread_id={thread_id} number={post.number} on.close={@is_reporting = false}/>
  }
}

view ReportDialog(thread_id: Text, number: Int, on.close) {
  <RequestDialog
    title="Report post {number}"
    on.close={on.close()}
    on.submit={
      // allow(unchecked-edit): a report is always new, and its form starts blank.
      await Server.requests.report(thread_id, number, form)
      toasts.show("Your report is with the moderators.", kind: :success)
      await on.close()
    }
  >
    <div><label>"Reason" <textarea name="reason" required></textarea></label></div>
    <p class="muted">
      "Up to 300 characters. Moderators will see your name, but its author won't be told."
    </p>
  </RequestDialog>
}

view TakedownButton(thread_id: Text, number: Int, how: Takedown) {
  live verb = takedown.verb_for(how)

  <button
    class="ghost small"
    aria-label="{@verb} post {number}"
    on.click={
      if await takedown.confirm(how, number) {
        await Server.posts.take_down(thread_id, number, how)
      }
    }
  >
    <Icon name={icons.eraser}/><span class="wide-only">{@verb}</span>
  </button>
}
