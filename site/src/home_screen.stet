// The first screen, which sends each person on to theirs.
import router
import ./layout { Shell }

view HomeScreen() at "/" in Shell {
  task go_on { router.replace("/batches") }
}
