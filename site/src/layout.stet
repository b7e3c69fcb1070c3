// What the screens share.
import avatar { Avatar }
import icons { Icon }
import router
import widgets/dialog
import widgets/toasts
import ../../src/account
import ./sign_in { SignInAgain }

// Goes around every screen.
pub view Layout(children: view()) {
  <title>"Just Change the Number"</title>
  if Server.session_ended { <SignInAgain/> }

  // An invisible screen keeps its typing and its scroll position.
  <div class.signed-out={Server.session_ended}>children()</div>

  // The last title wins, and the screen's may be private.
  if Server.session_ended { <title>"Sign in again"</title> }
}

// Goes around the screens that need an account.
pub view Shell(children: view()) in Layout {
  live name = await Server.account.my_name()
  live is_painter = await Server.account.is_painter()

  // A quote or an approval shows on the other person's screen as soon as it's sent.
  task live { await Server.follow_changes() }

  <div class="shell">
    <header>
      <a class="brand" href="/"><Icon name={icons.paintbrush}/>"Just Change the Number"</a>
      <nav>
        if @is_painter {
          <NavLink section=""><Icon name={icons.paint_roller}/>"Desk"</NavLink>
          <NavLink section="signs"><Icon name={icons.signpost}/>"Signs"</NavLink>
        } else {
          <NavLink section=""><Icon name={icons.signpost}/>"Your signs"</NavLink>
        }
        <NavLink section="alterations"><Icon name={icons.notebook_text}/>"Alterations"</NavLink>
        <NavLink section="money"><Icon name={icons.banknote}/>"Money"</NavLink>
        <NavLink section="prices"><Icon name={icons.tag}/>"Prices"</NavLink>
        if @is_painter {
          <NavLink section="people"><Icon name={icons.users}/>"People"</NavLink>
        }
      </nav>
      <div class="row account-links">
        <a href="/account" aria-label="Your account" title={@name}><Avatar name={@name}/></a>
        <button
          class="ghost icon"
          aria-label="Sign out"
          title="Sign out"
          on.click={Server.sign_out("/")}
        >
          <Icon name={icons.log_out}/>
        </button>
      </div>
    </header>
    <main class="flow">children()</main>
    <dialog.ConfirmDialog/>
    <toasts.ToastList/>
  </div>
}

view NavLink(section: Str, children: view()) {
  live is_current = (router.segments().first() else "") == section
  live address: Href = if section.is_empty() { "/" } else { "/{section}" }  // No hole may be empty.

  <a href={@address} aria-current={if @is_current { "page" }}>
    children()
  </a>
}

// Goes around the short forms that a visitor may use.
pub view VisitorLayout(children: view()) in Layout {
  <main class="flow narrow">children()</main>
}

// An input and its label. If what's typed is refused, Stet puts the reason after the label, inside
// the div.
pub view Field(label: Str, ...input) {<div><label>{label} <input .../></label></div>}
