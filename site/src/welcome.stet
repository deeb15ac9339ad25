// What a visitor sees, whichever screen they asked for.
import ./layout { Brand }
import ./sign_in { SignInForm }

pub view Welcome() {
  <main class="welcome">
    <div class="stack">
      <Brand/>
      <h1>"The company replies. You decide if it answered."</h1>
      <ol class="steps">
        <li>
          <strong>"Ask and back."</strong>
          "Verified shareholders post questions, and back the ones they care about."
        </li>
        <li>
          <strong>"Judge the reply."</strong>
          "It takes more than half of those judging, by people and by shares, to call it answered."
        </li>
        <li>
          <strong>"Dodged questions come back."</strong>
          "They return to the top of the secretary's list, with what was missing."
        </li>
      </ol>
    </div>
    <SignInForm/>
  </main>
}
