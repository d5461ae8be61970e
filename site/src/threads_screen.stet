// The first screen, which lists the threads.
import ../../src/threads
import ./layout { Shell }

view ThreadsScreen() at "/" in Shell {
  live listed = await Server.threads.list()

  <main class="flow">
    <h1>"Threads"</h1>
    <ul class="threads">
      for thread in @listed { <li><h2>{thread.title}</h2></li> }
    </ul>
  </main>
}
