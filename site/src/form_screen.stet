// The first screen that a member sees.
import ./layout { Shell }

view FormScreen() at "/" in Shell { <h1>"Nothing to check"</h1> }
