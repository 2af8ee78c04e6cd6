// The page. Each screen is a view with an address. To add one, write it in a file of its own and
// import that file here.
import calls { CallError }
import site
import ../../share/roles
import ./layout { Layout, Porch }
import ./account_screen
import ./batch_screen
import ./example_screen
import ./home_screen
import ./my_cards_screen
import ./people_screen
import ./plan_forms
import ./recipe_screen
import ./recipes_screen
import ./reset_screens
import ./welcome { WaitingRoom, Welcome }

// Tasters may share a device, so a card that wasn't handed in mustn't stay on it after a sign-out.
const config = site.Config { erase_unsent_at_sign_out: true }

// This takes a screen's place if there's no such address, or if a query that the screen awaits is
// refused.
view ErrorPage(error: CallError) at else in Layout {
  // If a session has just ended, the layout is already offering a sign-in.
  if error.kind is :signed_out and not Server.session_ended {
    <Welcome/>
  } else if error.code == roles.waiting_code {
    <WaitingRoom/>
  } else {
    <Porch><h1>{error.message}</h1><a href="/">"Back to the kitchen"</a></Porch>
  }
}
