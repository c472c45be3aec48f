// What the screens share.
import avatar { Avatar }
import icons { Icon }
import tab
import widgets/dialog
import widgets/menus
import widgets/toasts
import widgets/tooltips
import ../../share/isolation { isolated }
import ../../src/account
import ./sign_in { SignInAgain }

// Goes around every screen.
pub view Layout(children: view()) {
  <title>"Last Fold Opens First"</title>
  if Server.session_ended { <SignInAgain/> }

  // An invisible screen keeps its typing and its scroll position.
  <div class.signed-out={Server.session_ended}>children()</div>
  <dialog.ConfirmDialog/>
  <toasts.ToastList/>
  <tooltips.Tooltips/>

  // The last title wins, and the screen's may be private.
  if Server.session_ended { <title>"Sign in again"</title> }
}

// Goes around the screens that need an account.
pub view Shell(children: view()) in Layout {
  live name = await Server.account.my_name()

  task live { await Server.follow_changes() }

  // Changes aren't followed in a hidden tab, but its title should still say when it's your turn.
  task check_while_hidden {
    run while not tab.visible

    loop {
      await sleep(15s)
      Server.refresh()
    }
  }

  <div class="shell">
    <header>
      <Brand/>
      <div class="row end">
        <a class="button ghost small" href="/how-to-play" aria-label="How to play">
          <Icon name={icons.circle_help}/>
          <span class="wide-only">"How to play"</span>
        </a>
        <AccountMenu name={@name}/>
      </div>
    </header>
    children()
  </div>
}

pub view Brand() {
  <a class="brand" href="/"><Icon name={icons.flower}/>"Last Fold Opens First"</a>
}

view AccountMenu(name: Str) {
  <menus.Menu class="plain" aria-label="{isolated(name)}'s menu">
    view label() { <Avatar name={name}/> }
    <menus.MenuLink href="/">"Your ponds"</menus.MenuLink>
    <menus.MenuLink href="/account">"Your account"</menus.MenuLink>
    <menus.MenuItem on.click={Server.sign_out("/")}>"Sign out"</menus.MenuItem>
  </menus.Menu>
}

// Goes around a short form or a message, for someone who may not be signed in.
pub view Plain(children: view()) in Layout { <main class="flow narrow">children()</main> }

// An input and its label. If what's typed is refused, Stet puts the reason after the label, inside
// the div.
pub view Field(label: Str, ...input) {<div><label>{label} <input .../></label></div>}
