// A moderator's tools for one thread.
import calls
import editing { Draft }
import icons { Icon }
import locale
import text_search
import widgets/combobox
import widgets/dialog
import widgets/toasts
import ../../share/pace { Share }
import ../../src/moderation
import ../../src/people { Person }
import ../../src/room { Room, Voice }
import ../../src/state { Title }

pub view ModerateSheet(thread_id: Text, title: Title, is_unlisted: Bool, room: Room, on.close) {
  <dialog.Sheet side={:right} aria-label="Moderate this thread" on.close={on.close()}>
    <div class="tools">
      <div class="row">
        <h2>"Moderate this thread"</h2>
        <button class="ghost icon end" aria-label="Close" on.click={on.close()}>
          <Icon name={icons.x}/>
        </button>
      </div>
      <ShareForm thread_id={thread_id} share={room.share}/>
      <Exemptions thread_id={thread_id} exempt={room.exempt}/>
      <TitleForm thread_id={thread_id} title={title}/>
      <Listing thread_id={thread_id} is_unlisted={is_unlisted}/>
      <p class="muted">"Every member can see what you change here."</p>
    </div>
  </dialog.Sheet>
}

view ShareForm(thread_id: Text, share: Share) {
  var draft = Draft.of(share)
  live chosen = @draft.value() else share
  live asked = Server.room.who_would_wait(thread_id, @chosen)
  live preview = calls.keep_previous(@asked)

  <form
    edits={edit @draft}
    key={thread_id}
    on.submit={
      await Server.moderation.set_share(thread_id, form)
      toasts.show("The share is set.", kind: :success)
    }
  >
    <h3>"Each person's share: {@chosen} of 10"</h3>
    <input type="range" aria-label="Share" min="1" max="10" value={edit @draft}/>
    <p class="muted member-text" role="status">
      if @preview.value is some(names) {
        who = if names.is_empty() { "nobody" } else { locale.list(names) }
        "At this share, {who} would be waiting now."
      }
    </p>
    <footer><button class="primary">"Set share"</button></footer>
  </form>
}

view Exemptions(thread_id: Text, exempt: List<Voice>) {
  <div class="stack" tabindex="-1">
    <h3>"Here to answer questions"</h3>
    <p class="muted">"These people never wait in this thread."</p>
    for voice in exempt {
      <div class="row exempt">
        <strong class="member-text">{voice.name}</strong>
        <button
          class="small end"
          aria-label="End exemption for {voice.name}"
          on.click={await Server.moderation.end_exemption(thread_id, voice.id)}
        >
          "End exemption"
        </button>
      </div>
    }
    <MemberPicker
      except_ids={exempt.map(voice => voice.id)}
      on.pick={await Server.moderation.exempt(thread_id, value.id)}
    />
  </div>
}

// Two people's names can look the same, so this shows their addresses too.
view MemberPicker(except_ids: List<Text>, on.pick: Person) {
  var typed = ""
  live everyone = Server.people.list()
  live found = (@everyone else []).filter(person => {
    not person.is_disabled
      and not except_ids.has(person.id)
      and text_search.contains("{person.name} {person.email}", @typed)
  })

  <combobox.Combobox
    aria-label="Exempt someone"
    placeholder="Find someone to exempt"
    mode={:auto_highlight}
    text={@typed}
    options={@found[..min(@found.size, 8)]}
    on.input={@typed = value}
    on.pick={
      @typed = ""
      await on.pick(value)
    }
  >
    view row(person) {
      <span>"{person.name} " <small class="muted">{person.email}</small></span>
    }
  </combobox.Combobox>
}

view TitleForm(thread_id: Text, title: Title) {
  var draft = Draft.of(title)

  <form
    edits={edit @draft}
    key={thread_id}
    on.submit={
      await Server.moderation.rename(thread_id, form)
      toasts.show("The thread is renamed.", kind: :success)
    }
  >
    <h3>"Title"</h3>
    <div><input aria-label="Thread title" value={edit @draft} required/></div>
    <footer><button>"Rename"</button></footer>
  </form>
}

view Listing(thread_id: Text, is_unlisted: Bool) {
  <div class="stack">
    <h3>"Listing"</h3>
    <p class="muted">
      "An unlisted thread appears only under Unlisted. Its links and replies still work."
    </p>
    <div>
      <button on.click={await Server.moderation.set_unlisted(thread_id, not is_unlisted)}>
        if is_unlisted { "List thread again" } else { "Unlist thread" }
      </button>
    </div>
  </div>
}
