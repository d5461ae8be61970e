// The form at the end of a thread.
import drafts
import editing { Draft }
import router
import ../../src/room { Room }
import ../../src/state { Body }
import ./links
import ./standing { YourStanding }
import ../../src/posts

// A wait can last a day, so the draft is kept on the device until it's posted.
pub view ReplyForm(thread_id: Text, room: Room) {
  var draft = Draft<Body>.blank()
  live is_waiting = room.me.standing is :waiting(_)

  <form
    class="card"
    edits={edit @draft}
    key={thread_id}
    on.submit={
      number = await Server.posts.reply(thread_id, form)
      form.reset()
      router.replace(links.to_post(thread_id, number))
    }
  >
    <YourStanding room={room}/>
    <div>
      <textarea
        id="reply"
        aria-label="Your reply"
        placeholder={if @is_waiting { "Draft your reply while you wait" } else { "Write a reply" }}
        value={edit @draft}
        required
      ></textarea>
    </div>
    <drafts.Autosave name="reply"/>
    <footer><button class="primary" disabled={@is_waiting}>"Post reply"</button></footer>
  </form>
}
