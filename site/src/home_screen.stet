// The first screen.
import ../../src/signs
import ./layout { Shell }
import ./signs_screen { SignCard }

view HomeScreen() at "/" in Shell {
  live own_signs = await Server.signs.list()

  <h1>"Your signs"</h1>
  if @own_signs.is_empty() {
    <p class="empty">
      "No signs are on record yet. Tell the painter that you've joined, and they'll add yours."
    </p>
  }
  <ul class="sign-wall">
    for sign in @own_signs { <SignCard sign={sign}/> }
  </ul>
}
