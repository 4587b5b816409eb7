// The page. Each screen is a view with an address. To add one, write it in a file of its own and
// import that file here.
import calls { CallError }
import icons { Icon }
import site
import widgets/dialog
import ./layout { Layout }
import ./account_screen
import ./changeover_screen
import ./form_dialog
import ./home_screen
import ./people_screen
import ./reset_screens
import ./sign_in { SignInForm }

// A plain dialog closes at Escape or a click outside, whatever has been typed in it.
claim never uses dialog.Dialog except [form_dialog.FormDialog]

// The page's settings, which an ordinary app leaves as they are.
const config = site.Config {}

// This takes a screen's place if there's no such address, or if a query that the screen awaits is
// refused.
view ErrorPage(error: CallError) at else in Layout {
  // If a session has just ended, the layout is already offering a sign-in.
  if error.kind is :signed_out and not Server.session_ended {
    <Welcome/>
  } else {
    <main class="flow narrow">
      <h1>{error.message}</h1>
      <a href="/">"Go to your changeovers"</a>
    </main>
  }
}

view Welcome() {
  <main class="welcome">
    <div class="pitch">
      <Icon name={icons.undo_2}/>
      <p class="name">"Last Time to Turn Back"</p>
      <p>
        "A changeover checklist that keeps working out how late you can carry on, and still undo everything before Monday."
      </p>
    </div>
    <SignInForm/>
  </main>
}
