// What the screens share.
import icons { Icon }
import router
import widgets/dialog
import widgets/toasts
import ../../src/account
import ./sign_in { SignInAgain }

// Goes around every screen.
pub view Layout(children: view()) {
  <title>"Enough Names"</title>
  if Server.session_ended { <SignInAgain/> }

  // An invisible screen keeps its typing and its scroll position.
  <div class.signed-out={Server.session_ended}>
    children()
    <dialog.ConfirmDialog/>
    <toasts.ToastList/>
  </div>

  // The last title wins, and the screen's may be private.
  if Server.session_ended { <title>"Sign in again"</title> }
}

// Goes around the screens that don't need an account.
pub view Plain(children: view()) in Layout { <main class="flow narrow">children()</main> }

// Goes around the screens that do.
pub view Shell(children: view()) in Layout {
  live name = await Server.account.my_name()
  live is_counselor = await Server.account.is_counselor()

  // This keeps the counts up to date as other people sign up.
  task live { await Server.follow_changes() }

  <div class="shell">
    <header>
      <a class="brand" href="/"><Icon name={icons.hard_hat}/>"Enough Names"</a>
      <nav>
        <NavLink path="/" icon={icons.clipboard_list}>"Visits"</NavLink>
        if @is_counselor {
          <NavLink path="/rounds" icon={icons.route}>"Rounds"</NavLink>
          <NavLink path="/history" icon={icons.archive}>"History"</NavLink>
          <NavLink path="/people" icon={icons.users}>"People"</NavLink>
        }
        <NavLink path="/account" icon={icons.circle_user}>"Account"</NavLink>
      </nav>
      <div class="row">
        <span class="wide-only">{@name}</span>
        // This waits for unfinished saves itself, and holds even if the tab is closed meanwhile.
        <button class="ghost small" on.click={Server.sign_out("/")}>"Sign out"</button>
      </div>
    </header>
    <main class="flow">children()</main>
  </div>
}

view NavLink(path: Href, icon: icons.Drawing, children: view()) {
  live is_current = "/{router.segments().join("/")}" == "{path}"

  <a href={path} aria-current={if @is_current { "page" }}>
    <Icon name={icon}/>children()
  </a>
}

// An input and its label. If what's typed is refused, Stet puts the reason after the label, inside
// the div.
pub view Field(label: Str, hint: Str = "", ...input) {
  <div>
    <label>{label} <input .../></label>
    if not hint.is_empty() { <small class="muted hint">{hint}</small> }
  </div>
}
