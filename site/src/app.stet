// The page. Each screen is a view with an address. To add one, write it in a file of its own and
// import that file here.
import calls { CallError }
import site
import widgets/dialog
import ./account_screen
import ./buildings_screen
import ./form_dialog
import ./home_screen
import ./hours_screen
import ./job_screen
import ./jobs_screen
import ./layout { Layout, Porch }
import ./people_screen
import ./plan_screen
import ./reset_screens
import ./sign_in { SignInForm }
import ./visits_screen

// A plain Dialog would close on a stray click, and lose what was typed in it.
claim never uses dialog.Dialog except [form_dialog.FormDialog]

// The page's settings, which an ordinary app leaves as they are.
const config = site.Config {}

// This takes a screen's place if there's no such address, or if a query that the screen awaits is
// refused.
view ErrorPage(error: CallError) at else in Layout {
  // If a session has just ended, the layout is already offering a sign-in.
  if error.kind is :signed_out and not Server.session_ended {
    <Porch><SignInForm/></Porch>
  } else {
    <div class="refusal">
      <h1>{error.message}</h1>
      <a class="button" href="/">"Go to the start"</a>
    </div>
  }
}
