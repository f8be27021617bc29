import test_tabs
import server/scenarios
import ./account { joined }
import ./main { play }

test "a new cellar has no recipes" with scenarios, test_tabs {
  play(() => {
    expect joined("ann").open_tab("/recipes").is_visible("There are no recipes yet.")
  })
}
