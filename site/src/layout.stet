// What the screens share.
import avatar { Avatar }
import icons { Icon }
import router
import widgets/toasts
import widgets/tooltips
import ../../src/account
import ./sign_in { SignInAgain }

// Goes around every screen, including the sign-in form.
pub view Layout(children: view()) {
  <title>"What Would Change Our Minds"</title>
  if Server.session_ended { <SignInAgain/> }

  // An invisible screen keeps its typing and its scroll position.
  <div class.signed-out={Server.session_ended}>children()</div>

  // The last title wins, and the screen's may be private.
  if Server.session_ended { <title>"Sign in again"</title> }
}

// Goes around the forms for someone who can't sign in yet.
pub view Doorstep(children: view()) in Layout { <main class="flow narrow">children()</main> }

// Goes around the screens that need an account.
pub view Shell(children: view()) in Layout {
  live name = await Server.account.my_name()
  live is_lead = await Server.account.is_lead()

  // Shows what the rest of the team does meanwhile.
  task live { await Server.follow_changes() }

  <div class="shell">
    <header class="dark">
      <a class="brand" href="/"><Icon name={icons.wind}/>"What Would Change Our Minds"</a>
      <nav>
        <NavLink section=""><Icon name={icons.gauge}/>"Overview"</NavLink>
        <NavLink section="decisions"><Icon name={icons.scale}/>"Decisions"</NavLink>
        <NavLink section="measures"><Icon name={icons.activity}/>"Measures"</NavLink>
        if @is_lead {
          <NavLink section="people"><Icon name={icons.users}/>"People"</NavLink>
        }
      </nav>
      <div class="row">
        <a class="account" href="/account" aria-label="Your account">
          <Avatar name={@name}/><span class="wide-only">{@name}</span>
        </a>
        <button class="ghost icon" aria-label="Sign out" on.click={Server.sign_out("/")}>
          <Icon name={icons.log_out}/>
        </button>
      </div>
    </header>
    <main class="flow">children()</main>
  </div>
  <toasts.ToastList/>
  <tooltips.Tooltips/>
}

// `section` is the first part of its screens' addresses.
view NavLink(section: Str, children: view()) {
  is_current = (router.segments().first() else "") == section
  address: Href = if section.is_empty() { "/" } else { "/{section}" }

  <a href={address} aria-current={if is_current { "page" }}>
    children()
  </a>
}

// An input and its label. If what's typed is refused, Stet puts the reason after the label, inside
// the div.
pub view Field(label: Str, ...input) {<div><label>{label} <input .../></label></div>}
