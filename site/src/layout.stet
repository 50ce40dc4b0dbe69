// What the screens share.
import avatar { Avatar }
import drafts
import icons { Icon }
import router
import widgets/dialog
import widgets/menus
import widgets/toasts
import ../../src/account { Me }
import ./sign_in { SignInAgain }

// Goes around every screen, including the sign-in form.
pub view Layout(children: view()) {
  <title>"Three Notices a Week"</title>
  if Server.session_ended { <SignInAgain/> }

  // An invisible screen keeps its typing and its scroll position.
  <div class.signed-out={Server.session_ended}>children()</div>
  <dialog.ConfirmDialog/>
  <toasts.ToastList/>

  // The last title wins, and the screen's may be private.
  if Server.session_ended { <title>"Sign in again"</title> }
}

// Goes around a screen that's just one form, and needs no account.
pub view Narrow(children: view()) in Layout { <main class="flow narrow">children()</main> }

// Goes around the screens that need an account.
pub view Shell(children: view()) in Layout {
  live me = await Server.account.me()

  task live { await Server.follow_changes() }

  <div class="shell">
    <header>
      <a class="brand" href="/"><Icon name={icons.flame}/>"Three Notices"</a>
      <nav>
        <NavLink to="/" label="Board" icon={icons.pin} count={@me.to_acknowledge}/>
        if @me.is_leader {
          <NavLink to="/notices" label="Notices" icon={icons.megaphone}/>
        }
        if @me.is_coordinator {
          <NavLink to="/exceptions" label="Exceptions" icon={icons.siren} count={@me.to_answer}/>
        }
        <NavLink to="/teams" label="Teams" icon={icons.users} count={@me.to_accept}/>
        if @me.is_coordinator {
          <NavLink to="/people" label="People" icon={icons.contact}/>
        }
      </nav>
      <div class="row"><AccountMenu me={@me}/></div>
    </header>
    <main class="flow">
      if @me.should_set_clock and router.segments() != ["clock"] {
        <p class="alert warning clock-reminder">
          "Weeks begin at midnight UTC for now. "
          <a href="/clock">"Set the temple's clock"</a>
        </p>
      }
      children()
      <drafts.UnsavedDrafts/>
    </main>
  </div>
}

view AccountMenu(me: Me) {
  <menus.Menu class="ghost me" aria-label="Your menu">
    view label() {
      <Avatar name={me.name}/>
      <span class="wide-only">{me.name}</span>
      <Icon name={icons.chevron_down}/>
    }
    <menus.MenuLink href="/account">"Your account"</menus.MenuLink>
    if me.is_coordinator {
      <menus.MenuLink href="/clock">"The temple's clock"</menus.MenuLink>
    }
    <menus.MenuItem on.click={Server.sign_out("/")}>"Sign out"</menus.MenuItem>
  </menus.Menu>
}

// `count` is how many things are waiting there.
view NavLink(to: Href, label: Str, icon: icons.Drawing, count: Int = 0) {
  live is_current = "/{router.segments().first() else ""}" == "{to}"

  <a href={to} aria-current={if @is_current { "page" }}>
    <Icon name={icon}/>{label}
    if count > 0 { <span class="waiting-count">"{count}"</span> }
  </a>
}

// `children` are any badges that go after the name.
pub view PersonName(name: Str, children: view()) {
  <span class="person">
    <Avatar name={name} aria-hidden="true"/><span class="name">{name}</span>children()
  </span>
}

// An input and its label. If what's typed is refused, Stet puts the reason after the label, inside
// the div.
pub view Field(label: Str, ...input) {<div><label>{label} <input .../></label></div>}
