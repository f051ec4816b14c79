// What the screens share.
import avatar { Avatar }
import icons
import icons { Icon }
import router
import widgets/dialog
import widgets/toasts
import widgets/tooltips
import ../../src/account
import ./sign_in { SignInAgain }

// Goes around every screen.
pub view Layout(children: view()) {
  <title>"Dark Hours"</title>
  if Server.session_ended { <SignInAgain/> }

  // An invisible screen keeps its typing and its scroll position.
  <div class.signed-out={Server.session_ended}>
    children()
    <dialog.ConfirmDialog/>
    <toasts.ToastList/>
    <tooltips.Tooltips/>
  </div>

  // The last title wins, and the screen's may be private.
  if Server.session_ended { <title>"Sign in again"</title> }
}

// Goes around the screens that need no account.
pub view Porch(children: view()) in Layout { <NightSky>children()</NightSky> }

pub view NightSky(children: view()) {
  <div class="porch dark">
    <hgroup>
      <Icon name={icons.moon_star}/>
      <p class="porch-title">"Sharing the Dark Hours"</p>
      <p>
        "The observing calendar of a gamma-ray telescope in Namibia. Find the moonless hours that your target needs, and leave others the few that they depend on."
      </p>
    </hgroup>
    <main class="stack">children()</main>
  </div>
}

// Goes around the screens that need an account.
pub view Shell(children: view()) in Layout {
  live name = await Server.account.my_name()
  live is_scheduler = await Server.account.is_scheduler()

  task live { await Server.follow_changes() }

  // An hour stops being usable when it begins, though nothing is saved then.
  task follow_clock {
    loop {
      await sleep(1m)
      Server.refresh()
    }
  }

  <div class="shell">
    <header class="dark">
      <a class="brand" href="/"><Icon name={icons.moon_star}/>"Dark Hours"</a>
      <nav>
        <NavLink section="" href="/"><Icon name={icons.calendar_days}/>"Calendar"</NavLink>
        <NavLink section="projects" href="/projects">
          <Icon name={icons.telescope}/>"Projects"
        </NavLink>
        if @is_scheduler {
          <NavLink section="dark-hours" href="/dark-hours">
            <Icon name={icons.moon}/>"Dark hours"
          </NavLink>
          <NavLink section="people" href="/people"><Icon name={icons.users}/>"People"</NavLink>
        }
      </nav>
      <div class="row">
        <a class="account" href="/account" aria-label="Your account">
          <Avatar name={@name}/>
          <span class="wide-only">{@name}</span>
        </a>
        <button class="ghost small" on.click={Server.sign_out("/")}>"Sign out"</button>
      </div>
    </header>
    <main class="flow">children()</main>
  </div>
}

view NavLink(section: Str, children: view(), ...a) {
  live is_current = (router.segments().first() else "") == section

  <a aria-current={if @is_current { "page" }} ...>
    children()
  </a>
}

// An input and its label. If what's typed is refused, Stet puts the reason after the label, inside
// the div.
pub view Field(label: Str, ...input) {<div><label>{label} <input .../></label></div>}
