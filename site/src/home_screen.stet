// A tenant's only screen.
import ../../src/account
import ./layout { Shell }
import ./moving_in { MovingIn }

view HomeScreen() at "/" in Shell {
  live me = await Server.account.me()

  <title>"Your home"</title>
  if @me.home is some(home) and home.is_confirmed {
    <hgroup><h1>"Hello, {@me.name}"</h1><p>"{home.building}, {home.apartment}"</p></hgroup>
  } else {
    <MovingIn asked={@me.home}/>
  }
}
