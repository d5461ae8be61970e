// Explains slow mode.
import ../../share/pace { usual_share }
import ./layout { Shell }
import ./playground { Playground }

view HowScreen() at "/how-it-works" in Shell {
  <title>"How it works"</title>
  <main class="flow narrow">
    <hgroup>
      <h1>"How it works"</h1>
      <p>"Slow mode holds back only the people who are filling a thread."</p>
    </hgroup>
    <Playground/>
    <h2>"Everyone has a share"</h2>
    <p>
      "Reply freely until {usual_share} of a thread's last ten posts are yours. A moderator can set another share for a thread, and can exempt someone who is there to answer questions."
    </p>
    <h2>"Others set you free"</h2>
    <p>
      "Each new post slides the oldest of the ten off the strip. As soon as you're under your share, you can post again. If the thread goes quiet, you get one more post a day after your last."
    </p>
    <h2>"Every post counts"</h2>
    <p>
      "You can withdraw a post, but it still counts. Posts can't be edited, and a second window doesn't get a second turn."
    </p>
    <h2>"You can ask for room"</h2>
    <p>
      "While you wait, choose “Ask a moderator for room”, and add a note if you like. A moderator can raise the thread's share, exempt you, or decline. Your ask closes as soon as your wait ends, and you can't ask in that thread again until you've posted there again."
    </p>
    <h2>"You can report a post"</h2>
    <p>
      "Choose Report on someone else's post, and give a reason. A moderator then removes the post or keeps it. You can report each post once, and its author is never told, even if they're a moderator."
    </p>
    <p>
      "You can make 20 requests a day, of both kinds together, from midnight UTC. Only you and moderators can find out about them, and "
      <a href="/requests">"your list"</a> " shows what became of each."
    </p>
  </main>
}
