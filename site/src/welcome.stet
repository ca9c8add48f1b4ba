// What a visitor sees first.
import ./sign_in { SignInForm }

pub view Welcome() {
  <main class="welcome">
    <div class="stack">
      <p class="eyebrow">"Lunch Across the Office"</p>
      <h1>"Meet the colleague you'd never run into."</h1>
      <p class="muted">
        "Tick the people you know, and sign up for a round. We'll pair you with someone from the far side of the office."
      </p>
      <TwoIslands/>
    </div>
    <SignInForm/>
  </main>
}

view TwoIslands() {
  <svg viewBox="0 0 440 180" aria-hidden="true">
    <path class="bridge" d="M150 90 Q225 20 300 85"/>
    <Island color="#2f855a" corners={[(40, 80), (100, 45), (150, 90), (90, 135)]}/>
    <Island color="#3b82c4" corners={[(300, 85), (385, 55), (365, 135)]}/>
  </svg>
}

view Island(color: Literal, corners: List<(Int, Int)>) {
  live points = corners.map(((x, y)) => "{x},{y}").join(" ")

  <g style.color={color}>
    <polygon class="shore" points={@points}/>
    <polygon points={@points}/>
    for i, corner in corners key i { <circle cx={corner.0} cy={corner.1} r="10"/> }
  </g>
}
