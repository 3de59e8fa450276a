// What a visitor sees, whichever address they asked for.
import ./layout { Logo }
import ./sign_in { SignInForm }

pub view Welcome() {
  <main class="welcome">
    <div class="pitch dark">
      <p class="brand"><Logo/>"Any Safe Order"</p>
      <h1>"There's more than one right way to do the job."</h1>
      <p>
        "Put the steps of an elevator service job in order. Any order that respects your instructor's reasons passes, and if yours doesn't, you find out why."
      </p>
    </div>
    <SignInForm/>
  </main>
}
