// The form at the end of a thread.
import drafts
import editing { Draft }
import icons { Icon }
import router
import ../../src/posts { Reply }
import ../../src/room { Room }
import ./links
import ./post_card { ExcerptLink }
import ./standing { YourStanding }

// A wait can last a day, so the draft is kept on the device until it's posted. To have it answer a
// post, the screen puts that post's number in `picked`.
pub view ReplyForm(thread_id: Text, room: Room, edit picked: Int?) {
  var draft = Draft<Reply>.blank()
  live is_waiting = room.me.standing is :waiting(_)

  task take_up_pick {
    restart on @picked

    number = @picked.take() else return
    @draft.answers.set(number)
    Window.focus("reply")
  }

  <form
    class="card"
    edits={edit @draft}
    key={thread_id}
    on.submit={
      number = await Server.posts.reply(thread_id, form)
      form.reset()
      router.replace(links.to_post(thread_id, number))
    }
  >
    <YourStanding room={room}/>
    if @draft.answers.value() is some(number) {
      <Answering thread_id={thread_id} number={number} on.clear={@draft.answers.set(none)}/>
    }
    <div>
      <textarea
        id="reply"
        aria-label="Your reply"
        placeholder={if @is_waiting { "Draft your reply while you wait" } else { "Write a reply" }}
        value={edit @draft.body}
        required
      ></textarea>
    </div>
    <drafts.Autosave name="reply"/>
    <footer><button class="primary" disabled={@is_waiting}>"Post reply"</button></footer>
  </form>
}

view Answering(thread_id: Text, number: Int, on.clear) {
  live excerpt = Server.posts.excerpt(thread_id, number)

  <div class="answering">
    if @excerpt is some(excerpt) { <ExcerptLink thread_id={thread_id} excerpt={excerpt}/> }
    <button
      type="button"
      class="ghost icon small"
      aria-label="Don't answer post {number}"
      on.click={on.clear()}
    >
      <Icon name={icons.x}/>
    </button>
  </div>
}
