// The form at the end of a thread.
import drafts
import editing { Draft }
import icons { Icon }
import router
import ../../src/posts { Reply }
import ../../src/requests
import ../../src/room { Room }
import ./excerpt_link { ExcerptLink }
import ./links
import ./request_dialog { RequestDialog }
import ./standing { YourStanding }

// A wait can last a day, so the draft is kept on the device until it's posted. To have it answer a
// post, the screen puts that post's number in `picked`.
pub view ReplyForm(thread_id: Text, room: Room, edit picked: Int?) {
  var draft = Draft<Reply>.blank()
  var is_asking = false
  live is_waiting = room.me.standing is :waiting(_)

  task take_up_pick {
    restart on @picked

    number = @picked.take() else return
    @draft.answers.set(number)
    Window.focus("reply")
  }

  <form
    class="card"
    edits={edit @draft}
    key={thread_id}
    on.submit={
      number = await Server.posts.reply(thread_id, form)
      form.reset()
      router.replace(links.to_post(thread_id, number))
    }
  >
    <YourStanding room={room} on.ask={@is_asking = true}/>
    if @draft.answers.value() is some(number) {
      <Answering thread_id={thread_id} number={number} on.clear={@draft.answers.set(none)}/>
    }
    <div>
      <textarea
        id="reply"
        aria-label="Your reply"
        placeholder={if @is_waiting { "Draft your reply while you wait" } else { "Write a reply" }}
        value={edit @draft.body}
        required
      ></textarea>
    </div>
    <drafts.Autosave name="reply"/>
    <footer><button class="primary" disabled={@is_waiting}>"Post reply"</button></footer>
  </form>
  if @is_asking {
    <AskDialog thread_id={thread_id} on.close={@is_asking = false}/>
  }
}

view AskDialog(thread_id: Text, on.close) {
  <RequestDialog
    title="Ask for room"
    on.close={on.close()}
    on.submit={
      await Server.requests.ask(thread_id, form)
      await on.close()
    }
  >
    <div><label>"Note (optional)" <textarea name="note"></textarea></label></div>
    <p class="muted">
      "Up to 300 characters, which only moderators see. You can't ask here again until you've posted here again."
    </p>
  </RequestDialog>
}

view Answering(thread_id: Text, number: Int, on.clear) {
  live excerpt = Server.posts.excerpt(thread_id, number)

  <div class="answering">
    if @excerpt is some(excerpt) { <ExcerptLink thread_id={thread_id} excerpt={excerpt}/> }
    <button
      type="button"
      class="ghost icon small"
      aria-label="Don't answer post {number}"
      on.click={on.clear()}
    >
      <Icon name={icons.x}/>
    </button>
  </div>
}
