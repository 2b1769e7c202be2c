// The frames around the screens.
import avatar { Avatar }
import icons { Icon }
import router
import widgets/dialog
import widgets/toasts
import ../../src/account
import ./sign_in { SignInAgain }

// Goes around every screen.
pub view Layout(children: view()) {
  <title>"Consent Book"</title>
  if Server.session_ended { <SignInAgain/> }

  // An invisible screen keeps its typing and its scroll position.
  <div class.signed-out={Server.session_ended}>
    children()
    <dialog.ConfirmDialog/>
    <toasts.ToastList/>
  </div>

  // The last title wins, and the screen's may be private.
  if Server.session_ended { <title>"Sign in again"</title> }
}

// Goes around the screens that a visitor can see.
pub view Doorway(children: view()) in Layout {
  <main class="stack doorway">children()</main>
}

// Goes around the screens that need an account.
pub view Shell(children: view()) in Layout {
  live name = await Server.account.my_name()
  live role = await Server.account.my_role()
  live allowed = await Server.account.allowed()

  // Shows what colleagues have recorded meanwhile.
  task live { await Server.follow_changes() }

  <div class="shell">
    <header>
      <a class="brand" href="/"><Icon name={icons.book_open_check}/>"Consent Book"</a>
      <nav>
        if @allowed.has(:keep_book) {
          <NavLink href="/" section=""><Icon name={icons.clipboard_list}/>"Arrangements"</NavLink>
          <NavLink href="/families" section="families">
            <Icon name={icons.users}/>"Families"
          </NavLink>
          <NavLink href="/ranking" section="ranking">
            <Icon name={icons.list_ordered}/>"Ranking"
          </NavLink>
          <NavLink href="/standard" section="standard">
            <Icon name={icons.search}/>"Standard"
          </NavLink>
        }
        if @allowed.has(:manage_accounts) {
          <NavLink href="/people" section="people"><Icon name={icons.key_round}/>"People"</NavLink>
        }
      </nav>
      <div class="row">
        <a class="row whoami" href="/account" aria-label="Your account">
          <Avatar name={@name}/>
          <span class="wide-only">{@name}<small>{@role.name}</small></span>
        </a>
        <button class="ghost small" on.click={Server.sign_out("/")}>"Sign out"</button>
      </div>
    </header>
    <main class="flow">children()</main>
  </div>
}

// `section` is the first segment of the addresses at which this link is the current one.
view NavLink(section: Str, children: view(), ...a) {
  <a aria-current={if (router.segments().first() else "") == section { "page" }} ...>
    children()
  </a>
}
