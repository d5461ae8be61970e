// The form that starts a thread.
import router
import ../../src/threads
import ./layout { Field, Shell }

view NewThreadScreen() at "/new" in Shell {
  <title>"Start a thread"</title>
  <main class="flow narrow">
    <h1>"Start a thread"</h1>
    <form
      class="card"
      key={1}
      on.submit={
        id = await Server.threads.start(form)
        router.push("/threads/{id}")
      }
    >
      <Field label="Title" name="title" required autocomplete="off" autofocus/>
      <div><label>"Opening post" <textarea name="body" required></textarea></label></div>
      <footer>
        <button type="button" on.click={router.push("/")}>"Cancel"</button>
        <button class="primary">"Start thread"</button>
      </footer>
    </form>
  </main>
}
