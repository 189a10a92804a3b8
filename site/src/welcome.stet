// What a visitor sees in place of any screen that needs an account.
import icons { Icon }
import ./letter_views { Packet }
import ./sign_in { SignInForm }

pub view Welcome() {
  <main class="welcome">
    <div class="pitch stack">
      <p class="crop row"><Icon name={icons.sprout}/>"Three Seeds Each"</p>
      <h1>"Which greens do best in a Nairobi sack?"</h1>
      <p class="lead">"No household has room to try them all. Together, we do."</p>
    </div>
    <SignInForm/>
    <div class="how stack">
      <ul class="packets" aria-hidden="true">
        <Packet letter="K" caption="Best"/>
        <Packet letter="D" caption="Middle"/>
        <Packet letter="W" caption="Worst"/>
      </ul>
      <ol class="steps">
        <li>
          <strong>"Join a trial"</strong>" and collect three packets, marked only with letters."
        </li>
        <li><strong>"Grow them"</strong>" side by side, and treat them all the same."</li>
        <li><strong>"Name the best and the worst"</strong>" for yield and for taste."</li>
      </ol>
    </div>
  </main>
}
