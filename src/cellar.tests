import test_tabs { css }
import server/scenarios { TestClient, wait }
import ./helpers/samples { march, open_cellar, request, roomy, set_capacity, six_days }
import ./helpers/users { new_farmer, new_hand, signed_in }
import ./main { play }
import ./planning

with scenarios

test "the master sets the shelves and the week" with test_tabs {
  play(() => {
    master = signed_in("admin")
    tab = master.open_tab("/cellar")
    tab.type("Drying room", "40")
    tab.type("Ripening room", "90")
    tab.type("Monday", "120")
    tab.type("Sunday", "30")
    tab.click("Save capacity")
    expect master.send(Server.cellar.settings()).capacity
      == Capacity { drying: 40, ripening: 90, week: [120, 0, 0, 0, 0, 0, 30] }
  })
}

test "the master sets a run of special days, and removes one" with test_tabs {
  play(() => {
    master = signed_in("admin")
    capacity = Capacity { ..roomy, week: [1, 2, 3, 4, 5, 6, 7] }
    _ = master.send(Server.cellar.set_capacity(Edit.of(limits.no_capacity, capacity)))
    tab = master.open_tab("/cellar")
    tab.type("First day", "2027-03-06")
    tab.type("Last day, if several", "2027-03-08")
    tab.type("Minutes a day", "45")
    tab.click("Set special days")
    tab.click("Remove 7 Mar 2027")
    expect tab.texts(css("li div")) == ["Saturday 6 March 2027", "Monday 8 March 2027"]
    expect tab.texts(css("li .number")) == ["45 min, instead of 6", "45 min, instead of 1"]
  })
}

test "special days can't be past, backward or endless" {
  play(() => {
    master = signed_in("admin")
    expect master.send(Server.cellar.set_special_days(march(0), none, 0, "")) fails e
      and e.message == "That day has passed."
    expect master.send(Server.cellar.set_special_days(march(5), march(4), 0, "")) fails e
      and e.message == "That's before the first day."
    expect master.send(Server.cellar.set_special_days(march(1), march(93), 0, "")) fails e
      and e.message == "Set up to 92 days at a time."
    master.send(Server.cellar.set_special_days(march(1), march(92), 0, ""))
  })
}

test "neither a farmer nor a hand can see or change the capacity" {
  play(() => {
    for client in [new_farmer("ann"), new_hand("hal")] {
      expect client.send(Server.cellar.settings()) fails e and e.kind is :forbidden
      expect client.send(Server.cellar.set_capacity(Edit.of(limits.no_capacity, roomy))) fails e
        and e.kind is :forbidden
      expect client.send(Server.cellar.set_special_days(march(5), none, 0, "")) fails e
        and e.kind is :forbidden
    }
  })
}

test "the capacity can be cut to what's promised, and no further" {
  play(() => {
    (master, entry) = open_cellar(roomy)
    _ = new_farmer("ann").send(request(entry, 10, 1))
    expect set_capacity(master, Capacity { ..roomy, ripening: 19 }) fails e
      and e.message
        == "Accepted batches already need 20 places in the ripening room on Thursday 4 March 2027."
    expect master.send(Server.cellar.set_special_days(march(8), march(9), 19, "")) fails e
      and e.message == "Accepted batches already need 20 minutes of work on Tuesday 9 March 2027."
    expect master.send(Server.cellar.settings()).special_days.is_empty()

    // Thursday's move takes no minutes, but the cellar has to be open for it.
    expect set_capacity(master, Capacity { ..roomy, week: [4, 20, 5, 1, 5, 15, 5] }) fails e
      and e.message.contains("5 minutes of work on Monday 1 March")
    set_capacity(master, Capacity { drying: 20, ripening: 20, week: [5, 20, 5, 1, 5, 15, 5] })
  })
}

test "extra minutes that a batch relies on can't be removed" {
  play(() => {
    (master, entry) = open_cellar(Capacity { ..roomy, week: List.filled(7, 15) })
    master.send(Server.cellar.set_special_days(march(9), none, 20, "An apprentice"))
    _ = new_farmer("ann").send(request(entry, 10, 1))
    special = copy master.send(Server.cellar.settings()).special_days[0]
    expect master.send(Server.cellar.remove_special_day(Seen.of(special))) fails e
      and e.message.contains("20 minutes of work on Tuesday 9 March")
  })
}

test "days that have passed don't hold the capacity up" {
  play(() => {
    (master, entry) = open_cellar(roomy)
    _ = new_farmer("ann").send(request(entry, 10, 1))
    wait(48h)
    expect set_capacity(master, Capacity { ..roomy, drying: 0 }) fails _
    wait(24h)
    set_capacity(master, Capacity { ..roomy, drying: 0 })
  })
}

test "today's special day can be removed, however full yesterday was, and yesterday's can't" {
  play(() => {
    (master, entry) = open_cellar(roomy)
    _ = new_farmer("ann").send(request(entry, 10, 1))  // It dries until the 3rd.
    master.send(Server.cellar.set_special_days(march(3), march(4), 30, ""))
    [third, fourth] = master.send(Server.cellar.settings()).special_days else panic("two were set")
    wait(72h)
    set_capacity(master, Capacity { ..roomy, drying: 0 })

    expect master.send(Server.cellar.settings()).special_days == [fourth]
    expect master.send(Server.cellar.remove_special_day(Seen.of(third))) fails e
      and e.message == "That day has passed."
    master.send(Server.cellar.remove_special_day(Seen.of(fourth)))
    expect master.send(Server.cellar.settings()).special_days.is_empty()
  })
}

test "a screen that's out of date can't undo a change to the capacity or to a special day" {
  play(() => {
    (master, _) = open_cellar(roomy)
    master.send(Server.cellar.set_special_days(march(5), none, 30, ""))
    stale = master.send(Server.cellar.settings())
    set_capacity(master, Capacity { ..roomy, drying: 500 })
    master.send(Server.cellar.set_special_days(march(5), none, 0, "Closed"))
    current = master.send(Server.cellar.settings())

    editing = Edit.of(stale.capacity, Capacity { ..roomy, ripening: 500 })
    expect master.send(Server.cellar.set_capacity(editing)) fails _
    expect master.send(Server.cellar.remove_special_day(Seen.of(stale.special_days[0]))) fails _
    expect master.send(Server.cellar.settings()) == current
  })
}

// ## Runs over a holiday

fn minutes_from_18th(master: TestClient) -> List<Int> {
  master.send(Server.planning.month(none)).days[17..29].filter_map(it => it.usage[2].capacity)
}

// It's closed from Saturday the 20th to Monday the 22nd.
fn cellar_with_holiday() -> TestClient {
  (master, _) = open_cellar(six_days)
  master.send(Server.cellar.set_special_days(march(20), march(22), 0, "Holiday"))
  master
}

test "a run with minutes is refused whole if it includes a holiday, and names its first day"
    with test_tabs {
  play(() => {
    master = cellar_with_holiday()
    tab = master.open_tab("/cellar")
    tab.type("First day", "2027-03-18")
    tab.type("Last day, if several", "2027-03-25")
    tab.type("Minutes a day", "900")
    tab.click("Set special days")
    expect minutes_from_18th(master) == [600, 600, 0, 0, 0, 600, 600, 600, 600, 600, 0, 600]
    expect tab.texts(css("li small")) == ["Holiday", "Holiday", "Holiday"]
    expect tab.texts(css(".form-error")) == [
      "Saturday 20 March 2027 is closed as a special day. To open it, remove it or set it alone.",
    ]
  })
}

test "a holiday's day can be opened alone, and a run can open a day that's only usually closed" {
  play(() => {
    master = cellar_with_holiday()
    master.send(Server.cellar.set_special_days(march(22), each(none, some(march(22))), 900, ""))
    expect minutes_from_18th(master) == [600, 600, 0, 0, 900, 600, 600, 600, 600, 600, 0, 600]
    master.send(Server.cellar.set_special_days(march(22), march(29), 900, ""))
    expect minutes_from_18th(master) == [600, 600, 0, 0, 900, 900, 900, 900, 900, 900, 900, 900]
    master.send(Server.cellar.set_special_days(march(18), march(25), 0, ""))
    expect minutes_from_18th(master) == [0, 0, 0, 0, 0, 0, 0, 0, 900, 900, 900, 900]
  })
}

test "a run with no minutes replaces the reasons inside it, and a day can be removed twice"
    with test_tabs {
  play(() => {
    master = cellar_with_holiday()
    master.send(Server.cellar.set_special_days(march(22), march(23), 0, ""))
    expect master.open_tab("/calendar").texts(css(".day-title:has(small) > *"))
      == ["20", "Holiday", "21", "Holiday", "22", "Special day", "23", "Special day"]

    last = copy master.send(Server.cellar.settings()).special_days[3]
    for _ in 0..2 {
      master.send(Server.cellar.remove_special_day(Seen.of(last)))
      expect minutes_from_18th(master) == [600, 600, 0, 0, 0, 600, 600, 600, 600, 600, 0, 600]
      expect master.send(Server.cellar.settings()).special_days.size == 3
    }
  })
}
