// The frames that go around the screens.
import avatar { Avatar }
import icons { Icon }
import router
import widgets/menus
import widgets/toasts
import ../../src/account
import ./sign_in { SignInAgain }

// Goes around every screen, including those that a visitor sees.
pub view Layout(children: view()) {
  <title>"Came Back"</title>
  if Server.session_ended { <SignInAgain/> }

  // An invisible screen keeps its typing and its scroll position.
  <div class.signed-out={Server.session_ended}>children()</div>
  <toasts.ToastList/>

  // The last title wins, and the screen's may be private.
  if Server.session_ended { <title>"Sign in again"</title> }
}

// Goes around the screens that need an account.
pub view Shell(children: view()) in Layout {
  live me = await Server.account.me()

  // An employee's correction then shows on the clerk's screen at once, and the other way round.
  task live { await Server.follow_changes() }

  <div class="shell">
    <header>
      <Brand/>
      if @me.is_payroll {
        <nav>
          <a href="/chase" aria-current={current_on(["chase", "cases", "import"])}>
            <Icon name={icons.list_ordered}/>"Chase list"
          </a>
          <a href="/closed" aria-current={current_on(["closed"])}>
            <Icon name={icons.archive}/>"Closed"
          </a>
          <a href="/people" aria-current={current_on(["people"])}>
            <Icon name={icons.users}/>"People"
          </a>
        </nav>
      }
      <div class="row end">
        <menus.Menu class="ghost" aria-label="Account menu">
          view label() {
            <Avatar name={@me.name}/>
            <span class="wide-only">{@me.name}</span>
          }
          <menus.MenuLink href="/my-super">"My own super"</menus.MenuLink>
          <menus.MenuLink href="/account">"Change password"</menus.MenuLink>
          // This waits for unfinished saves itself, and holds even if the tab is closed meanwhile.
          <menus.MenuItem on.click={Server.sign_out("/")}>"Sign out"</menus.MenuItem>
        </menus.Menu>
      </div>
    </header>
    children()
  </div>
}

fn current_on(sections: [Str]) -> Literal? {
  if sections.has(router.segments().first() else "") { "page" } else { none }
}

pub view Brand() {
  <a class="brand" href="/"><Icon name={icons.undo_2}/>"Came Back"</a>
}

// An input and its label. If what's typed is refused, Stet puts the reason after the label, inside
// the div.
pub view Field(label: Str, hint: Str = "", ...input) {
  <div>
    <label>
      {label}
      <input aria-label={label} .../>
      if not hint.is_empty() { <small>{hint}</small> }
    </label>
  </div>
}
