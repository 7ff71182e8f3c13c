// The first screen, which depends on who has signed in.
import icons { Icon }
import ../../src/account
import ./layout { Shell }
import ./overview { Overview }

view HomeScreen() at "/" in Shell {
  live me = await Server.account.me()

  if @me.is_coordinator {
    <Overview/>
  } else {
    <div class="empty">
      <Icon name={icons.hourglass}/>
      <h1>"Welcome, {@me.name}"</h1>
      <p>
        "The coordinator hasn't put you on a team yet. This page will change as soon as they do."
      </p>
    </div>
  }
}
