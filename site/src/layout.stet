// What the screens share.
import avatar { Avatar }
import drafts
import icons { Icon }
import router
import widgets/dialog
import widgets/menus
import widgets/toasts
import widgets/tooltips
import ../../src/account
import ../../src/desk
import ./sign_in { SignInAgain }

// Goes around every screen, including those for visitors.
pub view Layout(children: view()) {
  <title>"Rights Still on the Table"</title>
  if Server.session_ended { <SignInAgain/> }

  // An invisible screen keeps its typing and its scroll position.
  <div class.signed-out={Server.session_ended}>
    children()
    <dialog.ConfirmDialog/>
    <toasts.ToastList/>
    <tooltips.Tooltips/>
  </div>

  // The last title wins, and the screen's may be private.
  if Server.session_ended { <title>"Sign in again"</title> }
}

// Goes around the screens that need no account.
pub view Porch(children: view()) in Layout { <main class="flow narrow">children()</main> }

// Goes around the screens of the book, and keeps them up with other people's changes.
pub view Shell(children: view()) in Layout {
  live name = await Server.account.my_name()
  live is_director = await Server.account.is_director()
  live waiting = await Server.desk.waiting()

  task live { await Server.follow_changes() }

  <div class="shell">
    <header>
      <a class="brand" href="/"><Icon name={icons.stamp}/>"Rights Still on the Table"</a>
      <nav>
        <a href="/" aria-current={current_if("")}>
          <Icon name={icons.inbox}/>
          "Desk"
          if @waiting > 0 { <span class="badge danger">{@waiting}</span> }
        </a>
        <a href="/novels" aria-current={current_if("novels")}>
          <Icon name={icons.library}/>"Novels"
        </a>
        <a href="/negotiations" aria-current={current_if("negotiations")}>
          <Icon name={icons.messages_square}/>"Negotiations"
        </a>
        <a href="/deals" aria-current={current_if("deals")}><Icon name={icons.stamp}/>"Deals"</a>
      </nav>
      <menus.Menu class="ghost" aria-label="Your menu">
        view label() {
          <Avatar name={@name}/>
          <span class="wide-only">{@name}</span>
        }
        if @is_director { <menus.MenuLink href="/people">"People"</menus.MenuLink> }
        <menus.MenuLink href="/account">"Your account"</menus.MenuLink>
        <menus.MenuItem on.click={Server.sign_out("/")}>"Sign out"</menus.MenuItem>
      </menus.Menu>
    </header>
    <main class="flow">children()<drafts.UnsavedDrafts/></main>
  </div>
}

fn current_if(section: Str) -> Literal? {
  if (router.segments().first() else "") == section { "page" } else { none }
}

// An input and its label. If what's typed is refused, Stet puts the reason after the label, inside
// the div.
pub view Field(label: Str, ...input) {<div><label>{label} <input .../></label></div>}

pub view FormButtons(accept: Str, on.cancel) {
  <footer>
    <button type="button" on.click={on.cancel()}>"Cancel"</button>
    <button class="primary">{accept}</button>
  </footer>
}
