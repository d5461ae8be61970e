// The first screen, which lists the threads.
import ../../src/threads
import ./layout { Layout }

view ThreadsScreen() at "/" in Layout {
  live listed = await Server.threads.list()

  <header>
    <h1>"Threads"</h1>
    <button on.click={Server.sign_out("/")}>"Sign out"</button>
  </header>
  <ul class="threads">
    for thread in @listed { <li><h2>{thread.title}</h2></li> }
  </ul>
}
