import test_tabs { css }
import server/scenarios
import ../share/aging { Method, Recipe, Stage }
import ../share/limits { Capacity, no_capacity }
import ./booking
import ./helpers/samples { march, open_cellar, roomy, set_capacity, tomme }
import ./helpers/users { new_farmer, signed_in }
import ./main { play }
import ./recipes

test "the master has a checklist until the cellar is ready for bookings" with scenarios, test_tabs {
  play(() => {
    tab = signed_in("admin").open_tab("/")
    expect tab.count(css(".step")) == 3 and tab.count(css(".step.done")) == 0
    _ = open_cellar(roomy)
    tab.visit("/")
    expect tab.texts(css(".step.done a")) == ["Set the capacity", "Write a recipe"]
    expect new_farmer("ann").open_tab("/").address() == "/batches"
    tab.visit("/")
    expect tab.address() == "/work"
  })
}

test "the capacity isn't done while the staff's minutes are all still 0" with scenarios, test_tabs {
  play(() => {
    master = signed_in("admin")
    tab = master.open_tab("/cellar")
    tab.type("Drying room", "40")
    tab.type("Ripening room", "90")
    tab.click("Save capacity")
    tab.visit("/")
    expect tab.count(css(".step")) == 3 and tab.count(css(".step.done")) == 0
  })
}

test "the capacity is done just when a wheel that needs care could be booked" with scenarios {
  var capacity = Capacity { ..no_capacity, drying: each(0, 2), ripening: each(0, 2) }
  capacity.week[each(0, 6)] = each(0, 1)
  play(() => {
    master = signed_in("admin")
    set_capacity(master, capacity)
    is_done = master.send(Server.opening.checklist())?.has_capacity

    // With one open day a week, the handover has to wait for the next.
    one_day = Stage { days: 1, turn_every: 1, wash_every: none, leeway: 6 }
    skipped = Stage { ..one_day, days: 0 }
    var can_book = false
    for (drying, ripening) in [(one_day, skipped), (skipped, one_day)] {
      method = Method { ..tomme.method, drying, ripening }
      id = master.send(Server.recipes.add(Recipe {
        ..tomme,
        name: if drying.days > 0 { "Dried" } else { "Ripened" },
        method,
      }))

      if master.send(Server.booking.fitting_days(id, 1, march(1))).days is some([_, ..]) {
        can_book = true
      }
    }

    expect is_done == can_book
  })
}
