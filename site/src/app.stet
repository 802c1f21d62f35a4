// The page. Each screen is a view with an address. To add one, write it in a file of its own and
// import that file here.
import calls { CallError }
import site
import ../../src/answers
import ./entrance { Entrance }
import ./layout { Layout }
import ./account_screen
import ./home_screen
import ./new_poll_screen
import ./noes
import ./people_screen
import ./poll_screen
import ./reset_screens
import ./sign_in { SignInForm }

// Otherwise a no could be lost with no warning on its card.
claim before Server.answers.say_no(id, system, _) { noes.remember(id, system, _) called }

// Nearly all that the screens show depends on the second, so the server doesn't draw them ahead.
const config = site.Config { render: :in_browser }

// This takes a screen's place if there's no such address, or if a query that the screen awaits is
// refused.
view ErrorPage(error: CallError) at else in Layout {
  // If a session has just ended, the layout is already offering a sign-in.
  if error.kind is :signed_out and not Server.session_ended {
    <Entrance><SignInForm/></Entrance>
  } else {
    <div class="empty">
      <h1>{error.message}</h1>
      <a href="/">"Go to the polls"</a>
    </div>
  }
}
