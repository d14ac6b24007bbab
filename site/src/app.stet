// The page. Each screen is a view with an address, in one of the files that's imported here.
import calls { CallError }
import router
import site
import ../../src/account
import ./layout { Entrance, Layout, Shell }
import ./account_screen
import ./desk_screen
import ./history_screen
import ./minimums_screen
import ./month_screen
import ./months_screen
import ./people_screen
import ./report_screen
import ./reset_screens
import ./sign_in { SignInForm }

const config = site.Config {}

view Home() at "/" in Shell {
  live me = await Server.account.me()

  task redirect {
    router.replace(if @me.role is :auditor { "/ask" } else { "/months" })
  }
}

// This takes a screen's place if there's no such address, or if a query that the screen awaits is
// refused.
view ErrorPage(error: CallError) at else in Layout {
  // If a session has just ended, the layout is already offering a sign-in.
  if error.kind is :signed_out and not Server.session_ended {
    <Entrance><SignInForm/></Entrance>
  } else {
    <div class="empty">
      <h1>{error.message}</h1>
      <a href="/">"Go to your desk"</a>
    </div>
  }
}
