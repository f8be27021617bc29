import test_tabs { css }
import server/scenarios
import ./account { joined, signed_in }
import ./main { play }
import ./people { invited }
import ./samples { march, roomy }

with scenarios

test "the master sets the shelves and the week" with test_tabs {
  play(() => {
    master = signed_in("admin")
    tab = master.open_tab("/cellar")
    tab.type("Drying room", "40")
    tab.type("Ripening room", "90")
    tab.type("Monday", "120")
    tab.type("Sunday", "30")
    tab.click("Save capacity")
    expect master.send(Server.cellar.settings()).capacity
      == Capacity { drying: 40, ripening: 90, week: [120, 0, 0, 0, 0, 0, 30] }
  })
}

test "the master sets a run of special days, and removes one" with test_tabs {
  play(() => {
    master = signed_in("admin")
    capacity = Capacity { ..roomy, week: [1, 2, 3, 4, 5, 6, 7] }
    _ = master.send(Server.cellar.set_capacity(Edit.of(limits.no_capacity, capacity)))
    tab = master.open_tab("/cellar")
    tab.type("First day", "2027-03-06")
    tab.type("Last day, if several", "2027-03-08")
    tab.type("Minutes a day", "45")
    tab.click("Set special days")
    tab.click("Remove 7 Mar 2027")
    expect tab.texts(css("li div")) == ["Saturday 6 March 2027", "Monday 8 March 2027"]
    expect tab.texts(css("li .number")) == ["45 min, instead of 6", "45 min, instead of 1"]
  })
}

test "special days can't be past, backward or endless" {
  play(() => {
    master = signed_in("admin")
    expect master.send(Server.cellar.set_special_days(march(0), none, 0, "")) fails e
      and e.message == "That day has passed."
    expect master.send(Server.cellar.set_special_days(march(5), march(4), 0, "")) fails e
      and e.message == "That's before the first day."
    expect master.send(Server.cellar.set_special_days(march(1), march(93), 0, "")) fails e
      and e.message == "Set up to 92 days at a time."
    master.send(Server.cellar.set_special_days(march(1), march(92), 0, ""))
  })
}

test "neither a farmer nor a hand can see or change the capacity" {
  play(() => {
    for client in [joined("ann"), invited("hal", :hand).0] {
      expect client.send(Server.cellar.settings()) fails e and e.kind is :forbidden
      expect client.send(Server.cellar.set_capacity(Edit.of(limits.no_capacity, roomy))) fails e
        and e.kind is :forbidden
      expect client.send(Server.cellar.set_special_days(march(5), none, 0, "")) fails e
        and e.kind is :forbidden
    }
  })
}
