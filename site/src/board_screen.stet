// The first screen.
import ./layout { Shell }

view BoardScreen() at "/" in Shell { <main class="flow"><h1>"The board"</h1></main> }
