// What the screens share.
import icons { Icon }
import router
import widgets/dialog
import widgets/toasts
import ../../src/account
import ./sign_in { SignInAgain }

// Goes around every screen.
pub view Layout(children: view()) {
  <title>"Wage Totals"</title>
  if Server.session_ended { <SignInAgain/> }

  // An invisible screen keeps its typing and its scroll position.
  <div class.signed-out={Server.session_ended}>
    children()
    <dialog.ConfirmDialog/>
    <toasts.ToastList/>
  </div>

  // The last title wins, and the screen's may be private.
  if Server.session_ended { <title>"Sign in again"</title> }
}

// Goes around the sign-in form, and whatever else needs no account.
pub view Entrance(children: view()) {
  <main class="entrance">
    <section class="pitch">
      <p class="brand"><Icon name={icons.scale}/>"Wage Totals"</p>
      <p class="motto">
        "Check what the factory pays, without learning what any one person earns."
      </p>
      <p>
        "Auditors ask for the total pay of whole lines and grades. The desk refuses any total that, with the ones they already have, would give away one worker's pay."
      </p>
    </section>
    <section class="stack">children()</section>
  </main>
}

// Goes around the screens that need an account.
pub view Shell(children: view()) in Layout {
  live me = await Server.account.me()

  task live { await Server.follow_changes() }

  <div class="shell">
    <header class="dark">
      <a class="brand" href="/"><Icon name={icons.scale}/>"Wage Totals"</a>
      <nav>
        if @me.role is :auditor {
          <a href="/ask" aria-current={current_if("ask")}><Icon name={icons.sigma}/>"Ask"</a>
          <a href="/reports" aria-current={current_if("reports")}>
            <Icon name={icons.sheet}/>"Reports"
          </a>
          <a href="/minimums" aria-current={current_if("minimums")}>
            <Icon name={icons.ruler}/>"Minimums"
          </a>
        } else {
          <a href="/months" aria-current={current_if("months")}>
            <Icon name={icons.calendar_days}/>"Months"
          </a>
        }
        <a href="/history" aria-current={current_if("history")}>
          <Icon name={icons.history}/>"History"
        </a>
        if @me.role is not :auditor {
          <a href="/people" aria-current={current_if("people")}>
            <Icon name={icons.users}/>"People"
          </a>
        }
        <a href="/account" aria-current={current_if("account")}>
          <Icon name={icons.circle_user}/>"Account"
        </a>
      </nav>
      <div class="row">
        <span class="muted wide-only">"{@me.name} ({@me.role.name})"</span>
        <button class="ghost" on.click={Server.sign_out("/")}>"Sign out"</button>
      </div>
    </header>
    <main class="flow">children()</main>
  </div>
}

live first_segment = router.segments().first() else ""

fn current_if(segment: Str) -> Literal? {
  if @first_segment == segment { "page" } else { none }
}

// An input and its label. If what's typed is refused, Stet puts the reason after the label, inside
// the div.
pub view Field(label: Str, ...input) {<div><label>{label} <input .../></label></div>}
