// A tenant's only screen.
import icons { Icon }
import router
import ../../src/account
import ../../src/home_times
import ../../src/repairs
import ./coming_visits { ComingVisits }
import ./home_calendar { HomeCalendar }
import ./layout { Shell }
import ./moving_in { MovingIn }
import ./own_repairs { ClosedRepairs, OpenRepairs }
import ./report_dialog { ReportDialog }

view HomeScreen() at "/" in Shell {
  live me = await Server.account.me()
  live mine = await Server.repairs.mine()
  live ticks = await Server.home_times.mine()
  var is_reporting = false

  task go_to_plan {
    run while @me.is_caretaker and @me.home?.is_confirmed != true

    router.replace("/plan")
  }

  <title>"Your home"</title>
  if @me.home is some(home) and home.is_confirmed {
    <header>
      <hgroup><h1>"Hello, {@me.name}"</h1><p>"{home.building}, {home.apartment}"</p></hgroup>
      <button class="primary" on.click={@is_reporting = true}>
        <Icon name={icons.wrench}/>"Report a repair"
      </button>
    </header>
    <ComingVisits ticks={@ticks} repairs={@mine}/>
    <OpenRepairs listed={@mine.filter(repair => repair.is_open)} ticks={@ticks}/>
    <HomeCalendar ticks={@ticks} repairs={@mine}/>
    <ClosedRepairs listed={@mine.filter(repair => not repair.is_open)}/>
    if @is_reporting { <ReportDialog on.close={@is_reporting = false}/> }
  } else if not @me.is_caretaker {
    <MovingIn asked={@me.home}/>
  }
}
