// The page. Each screen is a view with an address. To add one, write it in a file of its own and
// import that file here.
import calls { CallError }
import icons { Icon }
import site
import ./layout { Doorway }
import ./account_screen
import ./home_screen
import ./people_screen
import ./reports_screen
import ./reset_screens
import ./settings_screen
import ./sign_in { SignInForm }
import ./stations_screen
import ./team_screen
import ./teams_screen

const config = site.Config {}

// This takes a screen's place if there's no such address, or if a query that the screen awaits is
// refused.
view ErrorPage(error: CallError) at else in Doorway {
  // If a session has just ended, the layout is already offering a sign-in.
  if error.kind is :signed_out and not Server.session_ended {
    <div class="welcome">
      <Icon name={icons.vote}/>
      <h1>"Where Observers Haven't Been"</h1>
      <p class="muted">
        "The board that steers election observers to the stations that are underseen."
      </p>
    </div>
    <SignInForm/>
  } else {
    <h1>{error.message}</h1>
    <a href="/">"Back to the board"</a>
  }
}
