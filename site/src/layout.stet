// What the screens share.
import avatar { Avatar }
import drafts
import icons { Icon }
import router
import widgets/dialog
import widgets/menus
import widgets/toasts
import widgets/tooltips
import /src/account
import ./sign_in { SignInAgain }

// Goes around every screen.
pub view Layout(children: view()) {
  <title>"One Deduction a Day"</title>
  if Server.session_ended { <SignInAgain/> }

  // An invisible screen keeps its typing and its scroll position.
  <div class.signed-out={Server.session_ended}>children()</div>
  <dialog.ConfirmDialog/>
  <toasts.ToastList/>
  <tooltips.Tooltips/>

  // The last title wins, and the screen's may be private.
  if Server.session_ended { <title>"Sign in again"</title> }
}

// Goes around the screens that a visitor can use.
pub view Lobby(children: view()) in Layout {
  <main class="flow narrow">children()</main>
}

// Goes around the screens that need an account.
pub view Shell(children: view()) in Layout {
  live name = await Server.account.my_name()
  live is_editor = await Server.account.is_staff()
  live section = Text(router.segments().first() else "")

  task live { await Server.follow_changes() }

  <div class="shell">
    <header>
      <a class="brand" href="/"><Icon name={icons.grid_2x2_check}/>"One Deduction a Day"</a>
      <nav>
        <a href="/" aria-current={if @section == "" { "page" }}>
          <Icon name={icons.sun}/>"Today"
        </a>
        <a href="/puzzles" aria-current={if @section == "puzzles" { "page" }}>
          <Icon name={icons.calendar_days}/>"Puzzles"
        </a>
        <a href="/standings" aria-current={if @section == "standings" { "page" }}>
          <Icon name={icons.trophy}/>"Standings"
        </a>
        if @is_editor {
          <a href="/desk" aria-current={if @section == "desk" { "page" }}>
            <Icon name={icons.pen_line}/>"Desk"
          </a>
        }
      </nav>
      <div class="row">
        <menus.Menu aria-label="Your menu" class="ghost">
          view label() {
            <Avatar name={@name}/>
            <span class="wide-only own-name">{@name}</span>
          }
          <menus.MenuLink href="/account">"Your account"</menus.MenuLink>
          if @is_editor { <menus.MenuLink href="/people">"People"</menus.MenuLink> }
          <menus.MenuItem on.click={Server.sign_out("/")}>"Sign out"</menus.MenuItem>
        </menus.Menu>
      </div>
    </header>
    children()
  </div>
  <drafts.UnsavedDrafts/>
}

// An input and its label. If what's typed is refused, Stet puts the reason after the label, inside
// the div.
pub view Field(label: Str, ...input) {<div><label>{label} <input .../></label></div>}
