// The page. Each screen is a view with an address. To add one, write it in a file of its own and
// import that file here.
import calls { CallError }
import site
import ./layout { Layout }
import ./account_screen
import ./case_screen
import ./chase_screen
import ./closed_screen
import ./home_screen
import ./import_screen
import ./my_super_screen
import ./people_screen
import ./record_screens
import ./reset_screens
import ./sign_in { Welcome }

// Every screen depends on who is signed in, so there's nothing to draw ahead of time.
const config = site.Config { render: :in_browser }

// This takes a screen's place if there's no such address, or if a query that the screen awaits is
// refused.
view ErrorPage(error: CallError) at else in Layout {
  // If a session has just ended, the layout is already offering a sign-in.
  if error.kind is :signed_out and not Server.session_ended {
    <Welcome/>
  } else {
    <main class="flow narrow">
      <h1>{error.message}</h1>
      <a href="/">"Go to the first screen"</a>
    </main>
  }
}
