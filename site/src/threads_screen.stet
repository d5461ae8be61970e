// The first screen, which lists the threads.
import icons { Icon }
import widgets/tabs
import ../../src/threads { Filter, WhyEmpty }
import ./layout { Shell }
import ./thread_row { ThreadRow }

view ThreadsScreen(
  edit filter: Filter = :latest,
  edit search: Text = "",
  edit before: Text = "",
) at "/" in Shell {
  live page = await Server.threads.list(@filter, @search, @before)

  <main class="flow">
    <header>
      <hgroup>
        <h1>"Threads"</h1>
        <p>"Each strip is a thread's last ten posts. The more colors, the more voices."</p>
      </hgroup>
      <a class="button primary" href="/new"><Icon name={icons.plus}/>"Start a thread"</a>
    </header>
    <div class="toolbar">
      <tabs.Tabs
        id="filters"
        aria-label="Which threads"
        items={Filter.all}
        selected={@filter}
        on.select={(@filter, @before) = (value, "")}
      >
        view label(choice) { {label_of(choice)} }
      </tabs.Tabs>
      <input
        type="search"
        aria-label="Search titles"
        placeholder="Search titles"
        value={edit @search}
        on.input={@before = ""}
      />
    </div>
    <tabs.Panel id="filters">
      if @page.why_empty is some(why) { <p class="empty">{message_for(why)}</p> }
      <ul class="threads">
        for thread in @page.threads { <ThreadRow thread={thread}/> }
      </ul>
    </tabs.Panel>
    <nav class="row" aria-label="Pages">
      if @before != "" {
        <a href="/?filter={@filter.name}&search={@search}">"Newest threads"</a>
      }
      if @page.next is some(next) {
        <a href="/?filter={@filter.name}&search={@search}&before={next}" class="end">
          "Older threads"
        </a>
      }
    </nav>
  </main>
}

table label_of(filter: Filter) -> Str {
  :latest   => "Latest"
  :unread   => "Unread"
  :mine     => "Yours"
  :unlisted => "Unlisted"
}

table message_for(why: WhyEmpty) -> Str {
  :no_older      => "There are no older threads."
  :no_match      => "No title here has those words."
  :no_threads    => "Nobody has said anything yet. Start the first thread."
  :all_unlisted  => "Every thread is unlisted."
  :all_read      => "You've read everything."
  :none_mine     => "The threads that you post in will be listed here."
  :none_unlisted => "No thread is unlisted."
}
