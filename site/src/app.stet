// The page. Each screen is a view with an address, in one of the files that are imported here.
import calls { CallError }
import site
import widgets/dialog
import ./animal_screen
import ./board_screen
import ./dialogs
import ./household_screen
import ./households_screen
import ./layout { Doorstep, Layout }
import ./account_screen
import ./animals_screen
import ./oversight_screen
import ./people_screen
import ./reset_screens
import ./sign_in { SignInForm }
import ./to_tell_screen

// A dialog that went around dialogs.stet wouldn't be counted, so a late one could open over it.
claim never uses dialog.confirm except [dialogs.confirm]
claim never uses dialog.AlertDialog except [dialogs.FormDialog, dialog.ConfirmDialog]

const config = site.Config {}

// This takes a screen's place if there's no such address, or if a query that the screen awaits is
// refused.
view ErrorPage(error: CallError) at else in Layout {
  // If a session has just ended, the layout is already offering a sign-in.
  if error.kind is :signed_out and not Server.session_ended {
    <Doorstep><SignInForm/></Doorstep>
  } else {
    <div class="refusal">
      <h1>{error.message}</h1>
      // This loads the page afresh, so a newcomer can use it to see if they've been let in.
      <a class="button primary" href="/" rel="external">"Go to the call board"</a>
    </div>
  }
}
