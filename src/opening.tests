import test_tabs { css }
import server/scenarios
import ./account { joined, signed_in }
import ./main { play }
import ./samples { open_cellar, roomy }

test "the master has a checklist until the cellar is ready for bookings" with scenarios, test_tabs {
  play(() => {
    tab = signed_in("admin").open_tab("/")
    expect tab.count(css(".step")) == 3 and tab.count(css(".step.done")) == 0
    _ = open_cellar(roomy)
    tab.visit("/")
    expect tab.texts(css(".step.done a")) == ["Set the capacity", "Write a recipe"]
    expect joined("ann").open_tab("/").address() == "/batches"
    tab.visit("/")
    expect tab.address() == "/work"
  })
}

test "the capacity isn't done while the staff's minutes are all still 0" with scenarios, test_tabs {
  play(() => {
    master = signed_in("admin")
    tab = master.open_tab("/cellar")
    tab.type("Drying room", "40")
    tab.type("Ripening room", "90")
    tab.click("Save capacity")
    tab.visit("/")
    expect tab.count(css(".step")) == 3 and tab.count(css(".step.done")) == 0
  })
}
