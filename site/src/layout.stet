// The frame that goes around every screen.
import icons { Icon }
import router
import tab
import widgets/dialog
import widgets/menus
import widgets/toasts
import ../../src/account { Me }
import ./rank
import ./sign_in { SignInAgain }
import ./typed_text { Isolated }

pub view Layout(children: view()) {
  live me = await Server.account.me()
  live is_signed_in = @me is not none

  // A whole community may wait on the front page, so visitors don't each hold a connection open.
  task keep_up_to_date {
    restart on @is_signed_in

    if @is_signed_in { await Server.follow_changes() }
    loop {
      await sleep(15s)
      if tab.visible { Server.refresh() }
    }
  }

  <title>"Waiting for the West"</title>
  if Server.session_ended { <SignInAgain/> }

  // An invisible screen keeps its typing and its scroll position.
  <div class="shell" class.signed-out={Server.session_ended}>
    <header>
      <a class="brand" href="/"><Icon name={icons.moon}/>"Waiting for the West"</a>
      <Navigation is_on_committee={rank.is_on_committee(@me)}/>
      if @me is some(me) {
        <AccountMenu me={me}/>
      } else {
        <a class="button ghost end" href="/sign-in">"Sign in"</a>
      }
    </header>
    <main class="flow">children()</main>
  </div>
  <dialog.ConfirmDialog/>
  <toasts.ToastList/>

  // The last title wins, and the screen's may be private.
  if Server.session_ended { <title>"Sign in again"</title> }
}

view Navigation(is_on_committee: Bool) {
  <nav>
    <Link href="/" section="" icon={icons.sunset}>"Board"</Link>
    <Link href="/evenings" section="evenings" icon={icons.calendar_days}>"Evenings"</Link>
    if is_on_committee {
      <Link href="/sites" section="sites" icon={icons.map_pin}>"Sites"</Link>
      <Link href="/people" section="people" icon={icons.users}>"People"</Link>
    }
  </nav>
}

// `section` is how the addresses that this link stands for begin.
view Link(section: Str, icon: icons.Drawing, children: view(), ...a) {
  <a ... aria-current={if (router.segments().first() else "") == section { "page" }}>
    <Icon name={icon}/>
    children()
  </a>
}

view AccountMenu(me: Me) {
  <menus.Menu class="ghost end" aria-label="Account menu">
    view label() {
      <Icon name={icons.circle_user}/>
      <span class="wide-only"><Isolated text={me.name}/></span>
    }
    <menus.MenuLink href="/account">"Your account"</menus.MenuLink>
    <menus.MenuItem on.click={Server.sign_out("/")}>"Sign out"</menus.MenuItem>
  </menus.Menu>
}

// An input and its label. If what's typed is refused, Stet puts the reason after the label, inside
// the div.
pub view Field(label: Str, ...input) {<div><label>{label} <input .../></label></div>}

// The buttons at the end of a dialog's form. `submit` is the label of the one that sends it.
pub view DialogFooter(submit: Str, on.cancel) {
  <footer>
    <button type="button" on.click={on.cancel()}>"Cancel"</button>
    <button class="primary">{submit}</button>
  </footer>
}
