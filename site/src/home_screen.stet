// The first screen.
import ./layout { Shell }

view HomeScreen() at "/" in Shell {
  <main class="flow"><h1>"Returned super"</h1></main>
}
