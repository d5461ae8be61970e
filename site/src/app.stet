// The forum's page. Each screen is a view with an address, and is only served if its file is
// imported here.
import calls { CallError }
import site
import ./layout { Layout }
import ./account_screen
import ./how_screen
import ./new_thread_screen
import ./people_screen
import ./queue_screen
import ./requests_screen
import ./reset_screens
import ./thread_screen
import ./threads_screen
import ./welcome { Welcome }

// Stet looks for the page's settings here. The forum uses the defaults.
const config = site.Config {}

// This takes a screen's place if there's no such address, or if a query that the screen awaits is
// refused.
view ErrorPage(error: CallError) at else in Layout {
  // If a session has just ended, the layout is already offering a sign-in.
  if error.kind is :signed_out and not Server.session_ended {
    <Welcome/>
  } else {
    <main class="flow narrow">
      <h1>{error.message}</h1>
      <a href="/">"Go to the threads"</a>
    </main>
  }
}
