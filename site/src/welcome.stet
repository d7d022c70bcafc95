// What a visitor sees.
import ./sign_in { SignInForm }

pub view Welcome() {
  <main class="welcome">
    <div class="stack">
      <h1>"Measure before we cut"</h1>
      <p>
        "Cloth can only be cut once. Take your boat's measurements at the dock, and we'll catch the ones that disagree while the tape is still in your hand."
      </p>
      <ol>
        <li>"Your sailmaker lists what to measure."</li>
        <li>"You type in the numbers, and they're checked against each other."</li>
        <li>"You sign them off, and we cut to exactly those."</li>
      </ol>
    </div>
    <SignInForm/>
  </main>
}
