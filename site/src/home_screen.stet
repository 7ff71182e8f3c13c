// The first screen.
import ./layout { Shell }

view HomeScreen() at "/" in Shell { <h1>"Where Observers Haven't Been"</h1> }
