// What the screens share.
import avatar { Avatar }
import icons { Icon }
import router
import widgets/dialog
import widgets/toasts
import widgets/tooltips
import ../../src/account
import ./sign_in { SignInAgain }

// Goes around every screen.
pub view Layout(children: view()) {
  <title>"Cold Gear Loan Desk"</title>
  if Server.session_ended { <SignInAgain/> }

  // An invisible screen keeps its typing and its scroll position.
  <div class.signed-out={Server.session_ended}>children()</div>
  <dialog.ConfirmDialog/>
  <toasts.ToastList/>
  <tooltips.Tooltips/>

  // The last title wins, and the screen's may be private.
  if Server.session_ended { <title>"Sign in again"</title> }
}

// Goes around a screen that's just a form.
pub view FormPage(children: view()) in Layout { <main class="flow narrow">children()</main> }

// Goes around the screens that need an account.
pub view Shell(children: view()) in Layout {
  live me = await Server.account.me()

  task live { await Server.follow_changes() }

  // Gear dries, freezes and falls overdue without anything being saved.
  task follow_clock {
    loop {
      await sleep(1m)
      Server.refresh()
    }
  }

  <div class="shell">
    <header>
      <a class="brand" href="/"><Icon name={icons.snowflake}/>"Cold Gear"</a>
      <nav>
        if @me.role.may(:work_desk) {
          <NavLink to="desk"><Icon name={icons.layout_grid}/>"Desk"</NavLink>
          <NavLink to="freezer"><Icon name={icons.refrigerator}/>"Freezer"</NavLink>
        }
        if @me.role.may(:work_desk) or @me.pantry is not none {
          <NavLink to="catalog"><Icon name={icons.search}/>"Catalog"</NavLink>
          <NavLink to="loans"><Icon name={icons.calendar_days}/>"Loans"</NavLink>
        }
        if @me.role.may(:work_desk) {
          <NavLink to="stock"><Icon name={icons.boxes}/>"Stock"</NavLink>
          <NavLink to="people"><Icon name={icons.users}/>"People"</NavLink>
        }
        if @me.role.may(:manage) {
          <NavLink to="hours"><Icon name={icons.clock}/>"Hours"</NavLink>
        }
      </nav>
      <div class="row">
        <a class="account" href="/account" aria-label="Your account">
          <Avatar name={@me.name}/>
          <span class="wide-only">{@me.name} <small>{@me.pantry else @me.role.title}</small></span>
        </a>
        <button class="ghost small" on.click={Server.sign_out("/")}>"Sign out"</button>
      </div>
    </header>
    <main class="flow">children()</main>
  </div>
}

view NavLink(to: Str, children: view()) {
  <a href="/{to}" aria-current={if router.segments().first() == to { "page" }}>
    children()
  </a>
}

// An input and its label. If what's typed is refused, Stet puts the reason after the label, inside
// the div.
pub view Field(label: Str, ...input) {<div><label>{label} <input .../></label></div>}

// The end of a form that's in a dialog.
pub view DialogButtons(verb: Str, on.cancel) {
  <footer>
    <button type="button" on.click={on.cancel()}>"Cancel"</button>
    <button class="primary">{verb}</button>
  </footer>
}
