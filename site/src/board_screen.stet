// The first screen, which everyone in the workshop sees.
import ./layout { Shell }

view BoardScreen() at "/" in Shell {
  <header><h1>"The board"</h1></header>
}
