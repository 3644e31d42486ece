// The first screen, which compares the lines.
import ./layout { Shell }

view CompareScreen() at "/" in Shell {
  <title>"Compare lines"</title>
  <h1>"Compare lines"</h1>
  <p class="empty">"There are no tallies to compare."</p>
}
