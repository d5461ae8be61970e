// What the screens share.
import avatar { Avatar }
import drafts
import icons { Icon }
import router
import widgets/dialog
import widgets/menus
import widgets/toasts
import widgets/tooltips
import ../../src/account
import ../../src/queue
import ./sign_in { SignInAgain }

// Goes around every screen, including those for visitors.
pub view Layout(children: view()) {
  <title>"Slow Mode"</title>
  if Server.session_ended { <SignInAgain/> }

  // An invisible screen keeps its typing and its scroll position.
  <div class.signed-out={Server.session_ended}>children()</div>

  // The last title wins, and the screen's may be private.
  if Server.session_ended { <title>"Sign in again"</title> }
}

// Goes around the screens that need an account.
pub view Shell(children: view()) in Layout {
  live name = await Server.account.my_name()
  live is_moderator = await Server.account.is_moderator()
  live section = router.segments().first() else "threads"

  task live { await Server.follow_changes() }

  <div class="shell">
    <header>
      <a class="brand" href="/"><Icon name={icons.turtle}/>"Slow Mode"</a>
      <nav>
        <a href="/" aria-current={if @section == "threads" { "page" }}>
          <Icon name={icons.messages_square}/>"Threads"
        </a>
        <a href="/how-it-works" aria-current={if @section == "how-it-works" { "page" }}>
          <Icon name={icons.hourglass}/>"How it works"
        </a>
        <a href="/requests" aria-current={if @section == "requests" { "page" }}>
          <Icon name={icons.hand}/>"Your requests"
        </a>
        if @is_moderator {
          <QueueLink aria-current={if @section == "queue" { "page" }}/>
          <a href="/people" aria-current={if @section == "people" { "page" }}>
            <Icon name={icons.users}/>"People"
          </a>
        }
      </nav>
      <div class="row"><AccountMenu name={@name}/></div>
    </header>
    children()
  </div>
  <drafts.UnsavedDrafts/>
  <dialog.ConfirmDialog/>
  <toasts.ToastList/>
  <tooltips.Tooltips/>
}

view QueueLink(...a) {
  live size = Server.queue.size()

  <a href="/queue" ...>
    <Icon name={icons.inbox}/>"Queue"
    if @size is some(size) and size > 0 {
      " " <span class="badge primary">{size.with_commas()}</span>
    }
  </a>
}

view AccountMenu(name: Str) {
  <menus.Menu aria-label="Account" class="ghost account">
    view label() {
      <Avatar name={name}/><span class="wide-only">{name}</span>
    }
    <menus.MenuLink href="/account">"Your account"</menus.MenuLink>
    <menus.MenuItem on.click={Server.sign_out("/")}>"Sign out"</menus.MenuItem>
  </menus.Menu>
}

// An input and its label. If what's typed is refused, Stet puts the reason after the label, inside
// the div.
pub view Field(label: Str, ...input) {<div><label>{label} <input .../></label></div>}
