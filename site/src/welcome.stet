// What a visitor sees before they sign in.
import ../../share/wording { Line }
import ./board { Board }
import ./sign_in { SignInForm }

pub view Welcome() {
  live shop_sign = [
    Line { text: "JUST CHANGE", room: 11 },
    Line { text: "THE NUMBER", room: 11 },
    Line { text: "PHONES ★ PRICES ★ NAMES", room: 28 },
  ]

  <main class="welcome">
    <div class="stack">
      <Board paint={:yellow} lines={@shop_sign}/>
      <h1>"Keep your sign. Change the words."</h1>
      <p class="muted">
        "Tell us the new number, price or name. We patch the words that we can, you pay by the letter, and no brush is lifted until you've approved the spelling."
      </p>
    </div>
    <SignInForm/>
  </main>
}
