// The form that starts a thread.
import drafts
import editing { Draft }
import router
import ../../src/threads { Opening }
import ./layout { Shell }

view NewThreadScreen() at "/new" in Shell {
  var draft = Draft<Opening>.blank()

  <title>"Start a thread"</title>
  <main class="flow narrow">
    <h1>"Start a thread"</h1>
    <form
      class="card"
      edits={edit @draft}
      key={1}
      on.submit={
        id = await Server.threads.start(form)
        form.reset()
        router.push("/threads/{id}")
      }
    >
      <div>
        <label>
          "Title" <input value={edit @draft.title} required autocomplete="off" autofocus/>
        </label>
      </div>
      <div>
        <label>"Opening post" <textarea value={edit @draft.body} required></textarea></label>
      </div>
      <drafts.Autosave name="thread"/>
      <footer>
        <button
          type="button"
          on.click={
            form.reset()
            router.push("/")
          }
        >
          "Cancel"
        </button>
        <button class="primary">"Start thread"</button>
      </footer>
    </form>
  </main>
}
