// What the screens share.
import avatar { Avatar }
import icons { Icon }
import router
import widgets/dialog
import widgets/toasts
import widgets/tooltips
import ../../src/account
import ./carpet_picture { CarpetPicture }
import ./sign_in { SignInAgain }

// Goes around every screen.
pub view Layout(children: view()) {
  <title>"Knots Still to Tie"</title>
  if Server.session_ended { <SignInAgain/> }

  // An invisible screen keeps its typing and its scroll position.
  <div class.signed-out={Server.session_ended}>children()</div>

  // The last title wins, and the screen's may be private.
  if Server.session_ended { <title>"Sign in again"</title> }
}

// Goes around the screens that a visitor can see.
pub view Doorway(children: view()) {
  <div class="doorway">
    <aside>
      <div class="sampler"><CarpetPicture number={0} rows_done={2} rows={3}/></div>
      <p class="wordmark">"Knots Still to Tie"</p>
      <p>"What's on every loom, and when the next carpet can be ready."</p>
    </aside>
    <main class="stack">children()</main>
  </div>
}

// Goes around the screens that need an account.
pub view Shell(children: view()) in Layout {
  live me = await Server.account.me()

  task live { await Server.follow_changes() }

  // A board may hang on the wall overnight, when the date changes and nothing is saved.
  task follow_the_date {
    loop {
      await sleep(10m)
      Server.refresh()
    }
  }

  <div class="shell">
    <header>
      <a class="brand" href="/"><Icon name={icons.spool}/>"Knots Still to Tie"</a>
      <nav>
        <NavLink to="/" icon={icons.chart_gantt}>"Board"</NavLink>
        if @me.loom_id is some(id) {
          <NavLink to="/looms/{id}" icon={icons.grid_3x3}>"My loom"</NavLink>
        }
        if @me.is_desk {
          <NavLink to="/new-order" icon={icons.circle_plus}>"New order"</NavLink>
          <NavLink to="/orders" icon={icons.book_open}>"Orders"</NavLink>
          <NavLink to="/workshop" icon={icons.settings_2}>"Workshop"</NavLink>
          <NavLink to="/people" icon={icons.users}>"People"</NavLink>
        }
      </nav>
      <div class="row">
        <a class="me" href="/account" aria-label="Your account">
          <Avatar name={@me.name}/>
          <span class="wide-only">{@me.name}</span>
        </a>
        <button
          class="ghost icon"
          aria-label="Sign out"
          data-tip="Sign out"
          on.click={Server.sign_out("/")}
        >
          <Icon name={icons.log_out}/>
        </button>
      </div>
    </header>
    <main class="flow">children()</main>
  </div>
  <dialog.ConfirmDialog/>
  <toasts.ToastList/>
  <tooltips.Tooltips/>
}

view NavLink(to: Href, icon: icons.Drawing, children: view()) {
  live is_current =
    "/{router.segments().join("/")}" == "{to}" or "/{router.segments().first() else ""}" == "{to}"

  <a href={to} aria-current={if @is_current { "page" }}>
    <Icon name={icon}/>children()
  </a>
}

// An input and its label. If what's typed is refused, Stet puts the reason after the label, inside
// the div. `problem` is for a reason that depends on another field, and so has to follow both.
pub view Field(label: Str, hint: Str = "", problem: Str = "", ...input) {
  <div>
    <label>
      {label} <input aria-invalid={if not problem.is_empty() { "true" }} .../>
    </label>
    if not problem.is_empty() { <small class="field-error" role="alert">{problem}</small> }
    if not hint.is_empty() { <small class="hint">{hint}</small> }
  </div>
}

// The foot of a form in a dialog.
pub view DialogButtons(submit: Str, on.cancel) {
  <footer>
    <button class="primary">{submit}</button>
    <button type="button" on.click={on.cancel()}>"Cancel"</button>
  </footer>
}
