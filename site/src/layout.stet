// What goes around the screens.
import avatar { Avatar }
import icons { Icon }
import router
import widgets/dialog
import widgets/toasts
import ../../src/account
import ./sign_in { SignInAgain }

// Goes around every screen.
pub view Layout(children: view()) {
  <title>"Too Sour to Love"</title>
  if Server.session_ended { <SignInAgain/> }

  // An invisible screen keeps its typing and its scroll position.
  <div class.signed-out={Server.session_ended}>children()</div>
  <dialog.ConfirmDialog/>
  <toasts.ToastList/>

  // The last title wins, and the screen's may be private.
  if Server.session_ended { <title>"Sign in again"</title> }
}

// Goes around the screens that need an account.
pub view Shell(children: view()) in Layout {
  live me = await Server.account.me()

  task live { await Server.follow_changes() }

  <div class="shell">
    <header>
      <Brand/>
      <nav>
        <NavLink to="/" icon={icons.utensils} label="Tasting"/>
        <NavLink to="/recipes" icon={icons.book_open} label="Recipes"/>
        <NavLink to="/my-cards" icon={icons.notebook_pen} label="My cards"/>
        if @me.role.is_cook() {
          <NavLink to="/people" icon={icons.users} label="People"/>
        }
      </nav>
      <div class="row">
        <a class="personal" href="/account" aria-label="Your account"><Avatar name={@me.name}/></a>
        // This waits for unfinished saves itself, and holds even if the tab is closed meanwhile.
        <button class="ghost small" on.click={Server.sign_out("/")}>"Sign out"</button>
      </div>
    </header>
    <main class="flow">
      children()
      <footer class="colophon"><a href="/how-it-works">"How it works"</a></footer>
    </main>
  </div>
}

view NavLink(to: Href, icon: icons.Drawing, label: Str) {
  live is_current = "/{router.segments().first() else ""}" == "{to}"

  <a href={to} aria-current={if @is_current { "page" }}>
    <Icon name={icon}/>{label}
  </a>
}

// Goes around an error, or a form that needs no account.
pub view Porch(children: view()) { <main class="flow narrow"><Brand/> children()</main> }

pub view PorchLayout(children: view()) in Layout { <Porch>children()</Porch> }

pub view Brand() {
  <a class="brand" href="/"><Icon name={icons.soup}/>"Too Sour to Love"</a>
}

// An input and its label. If what's typed is refused, Stet puts the reason after the label, inside
// the div.
pub view Field(label: Str, ...input) {<div><label>{label} <input .../></label></div>}
