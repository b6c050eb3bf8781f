// What a visitor sees.
import icons { Icon }
import ./sign_in { SignInForm }

pub view Welcome() {
  <main class="welcome">
    <div class="stack">
      <Icon name={icons.wind} class="emblem"/>
      <h1>"What Would Change Our Minds"</h1>
      <p class="muted">"Decide before the evidence is in, and agree on what would reopen it."</p>
      <ol>
        <li>"The team votes on a proposal."</li>
        <li>"Dissenters name the measurement that would change their minds."</li>
        <li>"The lead adopts it, and the accepted limits are locked."</li>
        <li>"If a limit is crossed, the dissenters may call a new vote."</li>
      </ol>
    </div>
    <SignInForm/>
  </main>
}
