// What the screens share.
import avatar { Avatar }
import icons { Icon }
import router
import widgets/dialog
import widgets/toasts
import widgets/tooltips
import ../../src/account
import ./sign_in { SignInAgain }

// Goes around every screen.
pub view Layout(children: view()) {
  <title>"Cheese Cellar"</title>
  if Server.session_ended { <SignInAgain/> }

  // An invisible screen keeps its typing and its scroll position.
  <div class.signed-out={Server.session_ended}>children()</div>
  <dialog.ConfirmDialog/>
  <toasts.ToastList/>
  <tooltips.Tooltips/>

  // The last title wins, and the screen's may be private.
  if Server.session_ended { <title>"Sign in again"</title> }
}

// Goes around the screens that need no account.
pub view Doorstep(children: view()) in Layout { <main class="flow narrow">children()</main> }

// Goes around the screens that need one.
pub view Shell(children: view()) in Layout {
  live me = await Server.account.me()

  task live { await Server.follow_changes() }

  <div class="shell side">
    <header class="dark">
      <a class="brand" href="/"><Logo/>"Cheese Cellar"</a>
      <nav>
        if @me.role is not :farmer {
          <NavLink section="work"><Icon name={icons.clipboard_check}/>"Work"</NavLink>
          <NavLink section="calendar"><Icon name={icons.calendar_days}/>"Calendar"</NavLink>
        }
        <NavLink section="batches">
          <Icon name={icons.layers}/>
          if @me.role is :farmer { "My batches" } else { "Batches" }
        </NavLink>
        if @me.role is :farmer {
          <NavLink section="book"><Icon name={icons.calendar_plus}/>"Book"</NavLink>
        }
        <NavLink section="recipes"><Icon name={icons.book_open}/>"Recipes"</NavLink>
        if @me.role is :master {
          <NavLink section="cellar"><Icon name={icons.warehouse}/>"Capacity"</NavLink>
          <NavLink section="people"><Icon name={icons.users}/>"People"</NavLink>
        }
      </nav>
      <div class="account">
        <a href="/account" aria-label="Your account">
          <Avatar name={@me.name}/>
          <span class="wide-only">{@me.name}</span>
        </a>
        <button class="ghost small wide-only" on.click={Server.sign_out("/")}>
          <Icon name={icons.log_out}/>
          "Sign out"
        </button>
      </div>
    </header>
    <main class="flow">children()</main>
  </div>
}

view NavLink(section: Str, children: view()) {
  live is_current = (router.segments().first() else "") == section

  <a href="/{section}" aria-current={if @is_current { "page" }}>
    children()
  </a>
}

// A wheel with a wedge cut out.
pub view Logo() {
  <svg class="logo" viewBox="0 0 32 32" aria-hidden="true">
    <path d="M15 17 L15 4 A13 13 0 1 0 27.6 13.6 Z" fill="#c8862b"/>
    <path d="M18 13.5 L18 1 A12.5 12.5 0 0 1 30 10.2 Z" fill="#f0c869"/>
  </svg>
}

// An input and its label. If what's typed is refused, Stet puts the reason after the label, inside
// the div.
pub view Field(label: Str, ...input) {<div><label>{label} <input .../></label></div>}
