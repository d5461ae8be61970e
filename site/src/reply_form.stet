// The form at the end of a thread.
import drafts
import editing { Draft }
import router
import ../../src/state { Body }
import ./links
import ../../src/posts

// A wait can last a day, so the draft is kept on the device until it's posted.
pub view ReplyForm(thread_id: Text) {
  var draft = Draft<Body>.blank()

  <form
    class="card"
    edits={edit @draft}
    key={thread_id}
    on.submit={
      number = await Server.posts.reply(thread_id, form)
      form.reset()
      router.replace(links.to_post(thread_id, number))
    }
  >
    <div>
      <textarea
        id="reply"
        aria-label="Your reply"
        placeholder="Write a reply"
        value={edit @draft}
        required
      ></textarea>
    </div>
    <drafts.Autosave name="reply"/>
    <footer><button class="primary">"Post reply"</button></footer>
  </form>
}
