// The frames that go around the screens.
import avatar { Avatar }
import icons { Icon }
import router
import widgets/dialog
import widgets/menus
import widgets/toasts
import widgets/tooltips
import ../../src/account
import ../../src/planning
import ./sign_in { SignInAgain }

pub const app_name = "Who Announces It First"

// Goes around every screen.
pub view Layout(children: view()) {
  <title>{app_name}</title>
  if Server.session_ended { <SignInAgain/> }

  // An invisible screen keeps its typing and its scroll position.
  <div class.signed-out={Server.session_ended}>children()</div>

  // The last title wins, and the screen's may be private.
  if Server.session_ended { <title>"Sign in again"</title> }
}

// Frames a screen that a visitor can open.
pub view Lobby(children: view()) {
  <main class="flow narrow lobby">
    <a class="brand" href="/"><Icon name={icons.megaphone}/>{app_name}</a>
    children()
  </main>
}

// Goes around the screens that need an account.
pub view Shell(children: view()) in Layout {
  live name = await Server.account.my_name()
  live plan = await Server.planning.current()
  live spoiler_count = @plan.my_spoiler_count()

  task live { await Server.follow_changes() }

  <div class="shell">
    <header>
      <a class="brand" href="/"><Icon name={icons.megaphone}/>{app_name}</a>
      <nav>
        <NavLink section="" href="/" icon={icons.calendar_days} label="Calendar"/>
        <NavLink section="desk" href="/desk" icon={icons.inbox} label="My desk">
          if @spoiler_count > 0 { " " <span class="badge count">{@spoiler_count}</span> }
        </NavLink>
        <NavLink section="news" href="/news" icon={icons.megaphone} label="News"/>
        <NavLink section="posts" href="/posts" icon={icons.list} label="Posts"/>
        if @plan.is_lead {
          <NavLink section="team" href="/team" icon={icons.users} label="Team"/>
        }
      </nav>
      <div class="row"><AccountMenu name={@name}/></div>
    </header>
    children()
  </div>
  <dialog.ConfirmDialog/>
  <tooltips.Tooltips/>
  <toasts.ToastList/>
}

// The children go beside the label, since a badge on the label's own line would lift it.
view NavLink(section: Str, icon: icons.Drawing, label: Str, children: view(), ...a) {
  <a aria-current={if (router.segments().first() else "") == section { "page" }} ...>
    <Icon name={icon}/><span>{label}</span>
    children()
  </a>
}

view AccountMenu(name: Str) {
  <menus.Menu class="ghost" aria-label="Account">
    view label() {
      <Avatar name={name}/><span class="wide-only">{name}</span>
    }
    <menus.MenuLink href="/account">"Your account"</menus.MenuLink>
    <menus.MenuItem on.click={Server.sign_out("/")}>"Sign out"</menus.MenuItem>
  </menus.Menu>
}

// An input and its label. If what's typed is refused, Stet puts the reason after the label, inside
// the div.
pub view Field(label: Str, ...input) {<div><label>{label} <input .../></label></div>}
