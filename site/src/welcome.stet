// What a visitor sees, and the contest's rules in brief.
import icons { Icon }
import ./sign_in { SignInForm }

pub view Welcome() {
  <main class="welcome">
    <div class="stack">
      <p class="wordmark"><Icon name={icons.radio_tower}/>"Log Check"</p>
      <p class="tagline">"It only counts if you both logged it."</p>
      <HowItWorks/>
    </div>
    <SignInForm/>
  </main>
}

pub view HowItWorks() {
  <ol class="steps">
    <li>
      <strong>"Work the club"</strong>
      "Swap serial numbers on the air, and log each contact. Nobody else can see your log."
    </li>
    <li>
      <strong>"The logs close"</strong>
      "Your entries are paired with the other stations'. Each station is worth one point, if you copied its number correctly."
    </li>
    <li>
      <strong>"See what happened"</strong>
      "You get the standings, and the reason for each contact that was missing, miscopied or repeated."
    </li>
  </ol>
}
