// The first screen, which sends each person on to theirs.
import router
import ../../src/account
import ./layout { Shell }

view HomeScreen() at "/" in Shell {
  live me = await Server.account.me()

  task go_on {
    if @me.role is :farmer { router.replace("/batches") } else { router.replace("/work") }
  }
}
