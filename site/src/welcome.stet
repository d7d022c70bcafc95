// What a visitor sees.
import ../../share/rig { Span }
import ./rig_drawing { RigDrawing }
import ./sign_in { SignInForm }

pub view Welcome() {
  <main class="welcome">
    <div class="stack">
      <div class="picture" aria-hidden="true">
        <RigDrawing span={Span { start: :halyard_exit, end: :stemhead }}/>
      </div>
      <h1>"Measure before we cut"</h1>
      <p>
        "Cloth can only be cut once. Take your boat's measurements at the dock, and we'll catch the ones that disagree while the tape is still in your hand."
      </p>
      <ol>
        <li>"Your sailmaker lists what to measure."</li>
        <li>"You type in the numbers, and we cross-check them."</li>
        <li>"You sign them off, and we cut to exactly those."</li>
      </ol>
    </div>
    <SignInForm/>
  </main>
}
