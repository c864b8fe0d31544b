// The page. Each screen is a view with an address. To add one, write it in a file of its own and
// import that file here.
import calls { CallError }
import site
import ./layout { Layout, Lobby }
import ./account_screen
import ./calendar_screen
import ./desk_screen
import ./news_form
import ./news_item_screen
import ./news_screen
import ./post_form
import ./post_screen
import ./posts_screen
import ./reset_screens
import ./sign_in { SignInForm }
import ./team_screen

const config = site.Config {}

// This takes a screen's place if there's no such address, or if a query that the screen awaits is
// refused.
view ErrorPage(error: CallError) at else in Layout {
  // If a session has just ended, the layout is already offering a sign-in.
  if error.kind is :signed_out and not Server.session_ended {
    <Lobby><SignInForm/></Lobby>
  } else {
    <main class="flow narrow">
      <h1>{error.message}</h1>
      <a href="/">"Go to the calendar"</a>
    </main>
  }
}
