// The frames around the screens.
import avatar { Avatar }
import drafts
import icons { Icon }
import router
import widgets/dialog
import widgets/toasts
import ../../src/account { Me }
import ../../src/reminders
import ./sign_in { SignInAgain }
import ./towns_to_ring { TownsToRing }

// Goes around every screen.
pub view Layout(children: view()) {
  <title>"Make a Whole Crew"</title>
  if Server.session_ended { <SignInAgain/> }

  // An invisible screen keeps its typing and its scroll position.
  <div class.signed-out={Server.session_ended}>
    children()
    <dialog.ConfirmDialog/>
    <toasts.ToastList/>
  </div>

  // The last title wins, and the screen's may be private.
  if Server.session_ended { <title>"Sign in again"</title> }
}

pub view VisitorLayout(children: view()) in Layout { <main class="flow narrow">children()</main> }

// Goes around the screens for people who have been let in.
pub view Shell(children: view()) in Layout {
  live me = await Server.account.me()
  live to_ring = await Server.reminders.mine()

  task live { await Server.follow_changes() }

  <div class="shell">
    <header>
      <a class="brand" href="/"><Icon name={icons.hard_hat}/>"Make a Whole Crew"</a>
      <Navigation me={@me}/>
      <div class="row">
        <a class="me" href="/account" aria-label="Your account">
          <Avatar name={@me.name}/>
          <span class="wide-only">{@me.name} <small>{@me.title}</small></span>
        </a>
        <button
          class="ghost icon"
          aria-label="Sign out"
          title="Sign out"
          on.click={Server.sign_out("/")}
        >
          <Icon name={icons.log_out}/>
        </button>
      </div>
    </header>
    <main class="flow">
      for reminder in @to_ring key reminder.edit_id { <TownsToRing reminder={reminder}/> }
      children()
      <drafts.UnsavedDrafts/>
    </main>
  </div>
}

view Navigation(me: Me) {
  live section = router.segments().first() else ""
  live is_at_home = me.town_id is some(id) and router.segments().get(1) == id

  <nav>
    <NavLink href="/" icon={icons.layout_dashboard} label="Board" is_current={@section == ""}/>
    if me.town_id is some(id) {
      <NavLink href="/towns/{id}" icon={icons.truck} label="My town" is_current={@is_at_home}/>
    }
    <NavLink
      href="/sites"
      icon={icons.traffic_cone}
      label="Sites"
      is_current={@section == "sites"}
    />
    <NavLink
      href="/towns"
      icon={icons.landmark}
      label="Towns"
      is_current={@section == "towns" and not @is_at_home}
    />
    if me.is_admin {
      <NavLink href="/people" icon={icons.users} label="People" is_current={@section == "people"}/>
    }
  </nav>
}

view NavLink(icon: icons.Drawing, label: Str, is_current: Bool, ...a) {
  <a aria-current={if is_current { "page" }} ...>
    <Icon name={icon}/>{label}
  </a>
}
