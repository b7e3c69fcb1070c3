// The signs that someone may see.
import ../../src/signs
import ./board { Board }
import ./layout { Shell }

view SignsScreen() at "/" in Shell {
  live all_signs = await Server.signs.list()

  <h1>"Signs"</h1>
  if @all_signs.is_empty() { <p class="empty">"No signs are on record yet."</p> }
  for sign in @all_signs { <Board paint={sign.paint} lines={sign.lines}/> }
}
