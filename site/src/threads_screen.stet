// The first screen, which lists the threads.
import ../../src/threads
import ./layout { Shell }

view ThreadsScreen() at "/" in Shell {
  live listed = await Server.threads.list()

  <main class="flow">
    <header>
      <h1>"Threads"</h1>
      <a class="button primary" href="/new">"Start a thread"</a>
    </header>
    <ul class="threads">
      for thread in @listed {
        <li><h2><a href="/threads/{thread.id}">{thread.title}</a></h2></li>
      }
    </ul>
  </main>
}
