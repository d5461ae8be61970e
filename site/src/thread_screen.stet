// One thread, a page of posts at a time.
import icons { Icon }
import router
import extra/data_table/pagination { Pagination }
import widgets/relative_time { RelativeTime }
import ../../src/account
import ../../src/moderation
import ../../src/posts
import ../../src/reading
import ../../src/room
import ../../src/threads { Heading }
import ./house_rules { HouseRules }
import ./layout { Shell }
import ./moderate_sheet { ModerateSheet }
import ./post_list { PostList }
import ./reply_form { ReplyForm }
import ./strip { Strip }
import ./voices { Voices }

view ThreadScreen(id: Text, page: Int = 1) at "/threads/{id}" in Shell {
  live heading = await Server.threads.heading(id)
  live shown = await Server.posts.page(id, page)
  live room = await Server.room.of(id)
  live log = await Server.moderation.log(id)
  live is_moderator = await Server.account.is_moderator()
  live last_read = await Server.reading.last_read(id)
  var picked: Int? = none
  var is_moderating = false

  <title>{@heading.title}</title>
  <main>
    <header>
      <ThreadHeading heading={@heading}/>
      if @is_moderator {
        <button on.click={@is_moderating = true}>
          <Icon name={icons.sliders_horizontal}/>"Moderate"
        </button>
      }
    </header>
    <div class="conversation">
      if @heading.is_unlisted {
        <p class="alert unlisted">
          <span>
            "This thread is unlisted. It appears only under "
            <a href="/?filter=unlisted">"Unlisted"</a> "."
          </span>
        </p>
      }
      <Strip thread_id={id} room={@room} class="pinned"/>
      <PostList
        thread_id={id}
        page={@shown}
        post_count={@heading.post_count}
        places={@room.places}
        last_read={@last_read}
        on.answer={@picked = value}
      />
      if @shown.page_count > 1 {
        <Pagination
          page={@shown.number}
          page_count={@shown.page_count}
          on.change={router.push("/threads/{id}?page={value}")}
        />
      }
      <ReplyForm thread_id={id} room={@room} picked={edit @picked}/>
    </div>
    <aside>
      <Voices room={@room}/>
      <HouseRules room={@room} log={@log}/>
    </aside>
  </main>
  if @is_moderating {
    <ModerateSheet
      thread_id={id}
      title={@heading.title}
      is_unlisted={@heading.is_unlisted}
      room={@room}
      on.close={@is_moderating = false}
    />
  }
}

view ThreadHeading(heading: Heading) {
  <hgroup class="member-text">
    <h1>{heading.title}</h1>
    <p>
      "Started by " <bdi>{heading.starter}</bdi> " · "
      <RelativeTime at={heading.started_at} is_past={true}/>
      " · {heading.post_count.with_noun("post", "posts")}"
    </p>
  </hgroup>
}
