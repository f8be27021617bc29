import calls { Seen }
import tasks
import test_tabs { BrowserTab, css }
import server/scenarios { TestClient, becomes_true, wait }
import ../share/stays { Phase }
import ./batches
import ./booking
import ./cellar
import ./helpers/samples {
  march, march_day, open_cellar, play_with_batch, recount, request, roomy, tick,
}
import ./helpers/users { new_farmer, new_hand, signed_in }
import ./main { play }

with scenarios

test "a day's list has each batch's work, by room, with its minutes" with test_tabs {
  play(() => {
    ((_, entry), ann, bo) = (open_cellar(roomy), new_farmer("ann"), new_farmer("bo"))
    _ = ann.send(request(entry, 1, 1))  // It's ready on the 10th.
    _ = bo.send(request(entry, 10, 2))  // That's its last day,
    _ = ann.send(request(entry, 3, 5))  // this one's 3rd in the ripening room,
    _ = ann.send(request(entry, 4, 7))  // and this one's 1st there.
    _ = bo.send(request(entry, 7, 10))
    _ = bo.send(request(entry, 9, 11))

    tab = new_hand("hal").open_tab("/work?date=2027-03-10")
    expect tab.texts(css(".jobs h2")) == ["In and out", "Drying room", "Ripening room"]
    expect tab.texts(css(".job strong")) == [
      "Hand over 1 wheel",
      "Move 4 wheels into the ripening room",
      "Receive 7 wheels into the drying room",
      "Turn 7 wheels",
      "Turn 10 wheels",
      "Wash 3 wheels",
      "Wash 10 wheels",
    ]
    expect tab.texts(css(".tone-ripening .job small"))
      == ["Tomme #1 · bo", "Tomme #2 · ann", "Tomme #1 · bo"]
    expect tab.texts(css(".job .number")) == ["4 min", "5 min", "5 min", "15 min"]
    expect tab.texts(css(".jobs header .number")) == ["4 min", "25 min"]
    expect tab.texts(css(".stats dd")) == ["0 of 7", "29 of 600", "29"]
    expect tab.is_disabled("Turn Tomme #1 from bo")
  })
}

test "a special day's list has that day's minutes" {
  play(() => {
    (master, _) = open_cellar(roomy)
    master.send(Server.cellar.set_special_days(march(1), none, 45, ""))
    expect master.send(Server.work.list(none)).staff_minutes == 45
    expect master.send(Server.work.list(march(2))).staff_minutes == 600
  })
}

test "a tick shows on another hand's screen, and can be taken back" with test_tabs {
  play(() => {
    (_, entry) = open_cellar(roomy)
    (hal, ida) = (new_hand("hal").open_tab("/"), new_hand("ida").open_tab("/"))
    expect hal.is_visible("There's nothing to do on this day.")
    _ = new_farmer("ann").send(request(entry, 10, 1))
    wait(5s)
    hal.click("Turn Tomme #1 from ann")
    wait(5s)
    expect ida.is_visible("Tomme #1 · ann · done by hal")
    expect ida.texts(css(".stats dd")) == ["1 of 2", "5 of 600", "0"]
    ida.click("Turn Tomme #1 from ann")
    wait(5s)
    expect not hal.is_checked("Turn Tomme #1 from ann")
  })
}

test "today's list points to earlier work that wasn't ticked, which still can be" with test_tabs {
  play(() => {
    ((_, entry), hal) = (open_cellar(roomy), new_hand("hal"))
    id = new_farmer("ann").send(request(entry, 10, 1))
    hal.send(tick(id, 1, :receive))
    wait(48h)
    tab = hal.open_tab("/work")
    expect tab.texts(css(".backlog a")) == ["1 job on 1 Mar", "1 job on 2 Mar"]
    expect hal.send(Server.work.list(march(4))).backlog.is_empty()
    tab.click("1 job on 2 Mar")
    tab.click("Turn Tomme #1 from ann")
    expect tab.texts(css(".stats dd")) == ["1 of 1", "5", "0"]
    tab.click("Today")
    expect tab.texts(css(".backlog a")) == ["1 job on 1 Mar"]
  })
}

test "two hands can tick one job at once, and it's done once" {
  play(() => {
    simulate(only: [], () => {
      ((_, entry), hands) = (open_cellar(roomy), [new_hand("hal"), new_hand("ida")])
      id = new_farmer("ann").send(request(entry, 10, 1))
      ticking = tick(id, 1, :turn)
      replies = tasks.map_index(2, i => hands[i].post_call(ticking))
      expect replies.all(reply => reply.status() == 200)
      expect hands[0].send(Server.work.list(none)).jobs.count(it => it.done_by is not none) == 1
    })
  })
}

test "only staff see the list or tick it, and only work that's due can be ticked" {
  play(() => {
    ((_, entry), ann, hal) = (open_cellar(roomy), new_farmer("ann"), new_hand("hal"))
    id = ann.send(request(entry, 10, 1))
    expect ann.send(Server.work.list(none)) fails e and e.kind is :forbidden
    expect ann.send(tick(id, 1, :turn)) fails e and e.kind is :forbidden
    expect hal.send(tick(id, 2, :turn)) fails e
      and e.message == "Work can't be ticked off before its day."
    expect hal.send(tick(id, 1, :wash)) fails e
      and e.message == "That job is no longer on the list."
  })
}

test "a list that's left open overnight turns to the new day" with test_tabs {
  play(() => {
    wait(13h + 50m)
    tab = new_hand("hal").open_tab("/work")
    expect tab.is_visible("Monday 1 March 2027")
    wait(20m)
    expect tab.is_visible("Tuesday 2 March 2027")
    tab.type("Go to a date", "2027-04-20")
    expect tab.is_visible("Tuesday 20 April 2027")
  })
}

test "a missed handover is still pointed to a week later, and no longer" {
  play(() => {
    ((_, entry), hal) = (open_cellar(roomy), new_hand("hal"))
    _ = new_farmer("ann").send(request(entry, 10, 1))  // It's ready on the 10th.
    wait(24h * 16)
    expect hal.send(Server.work.list(none)).backlog == [Backlog { day: march_day(10), jobs: 1 }]
    wait(24h)
    expect hal.send(Server.work.list(none)).backlog.is_empty()
  })
}

test "work can be ticked and unticked however late, as when wheels are left for a year" {
  play(() => {
    ((_, entry), _) = (open_cellar(roomy), new_hand("hal"))
    id = new_farmer("ann").send(request(entry, 10, 1))  // It's ready on the 10th.
    wait(24h * each(17, 400))
    hal = signed_in("hal")
    for is_done in [true, false] {
      hal.send(tick(id, 10, :hand_over, is_done: is_done))
      expect hal.send(Server.batches.detail(id)).batch.phase
        == if is_done { Phase.collected } else { Phase.ready }
    }
  })
}

test "the first hand to tick a job keeps the credit" {
  play(() => {
    ((_, entry), hal, ida) = (open_cellar(roomy), new_hand("hal"), new_hand("ida"))
    ticking = tick(new_farmer("ann").send(request(entry, 10, 1)), 1, :receive)
    hal.send(ticking)
    ida.send(ticking)
    expect ida.send(Server.work.list(none)).jobs[0].done_by == "hal"
  })
}

test "a farm's note is on the list when its wheels are received" with test_tabs {
  play(() => {
    (master, entry) = open_cellar(roomy)
    _ = new_farmer("ann")
      .send(Server.booking.book(Seen.of(entry), 10, march(1), "Still damp", none))
    tab = master.open_tab("/work")
    expect tab.texts(css(".job:has(q) strong")) == ["Receive 10 wheels into the drying room"]
    expect tab.texts(css("q")) == ["Still damp"]
  })
}

test "the work list and the calendar open on the first and the last date that there is"
    with test_tabs {
  (date, shown, onward) = each(
    ("0000-01-01", "Saturday 1 January 0", "Next day"),
    ("9999-12-31", "Friday 31 December 9999", "Previous day"),
  )
  play(() => {
    tab = signed_in("admin").open_tab("/calendar?date={date}")
    tab.click(css(".day[href$='{date}']"))
    expect tab.is_visible(shown) and tab.count(css(".day-buttons .icon[aria-label]")) == 1
    tab.click(onward)
    expect tab.is_visible("Previous day") and tab.is_visible("Next day")
  })
}

// ## Ticks from a list that's out of date

const receiving = "Receive Tomme #1 from ann"

fn refusal_at(wheels: Str) -> Text { "Tomme #1 from ann now has {wheels}, so this wasn't ticked." }

// It's offline, so it goes on saying 10 wheels, and a tick waits to be sent.
fn stale_list(hand: TestClient) -> BrowserTab {
  tab = hand.open_tab("/work")
  expect tab.is_visible("Receive 10 wheels into the drying room")
  tab.set_network(:offline)
  tab
}

fn tick_and_reconnect(tab: BrowserTab, label: Str) {
  expect tab.is_visible("Receive 10 wheels into the drying room")
  tab.click(label)
  tab.set_network(:ok)
  wait(5s)
}

fn credits(staff: TestClient) -> List<Text> {
  staff.send(Server.work.list(none)).jobs.filter_map(it => it.done_by)
}

test "a tick from a list that has another number of wheels is refused, and is told the present one"
    with test_tabs {
  label = each(receiving, "Turn Tomme #1 from ann")
  play_with_batch((master, _, ann, id) => {
    hands = [new_hand("hal"), new_hand("ida")]
    wait(72h)
    (hal, ida) = (stale_list(hands[0]), stale_list(hands[1]))
    ann.send(recount(id, 10, 300))
    tick_and_reconnect(hal, label)
    expect credits(master).is_empty() and not hal.is_checked(label)
    expect hal.is_visible(refusal_at("300 wheels"))

    ann.send(recount(id, 300, 9))
    expect becomes_true(1m, () => hal.is_visible("Receive 9 wheels into the drying room"))
    hal.click(label)
    expect credits(master) == ["hal"]
    tick_and_reconnect(ida, label)
    expect ida.is_visible(refusal_at("9 wheels")) and credits(master) == ["hal"]
  })
}

test "a list that has another number can still untick" {
  play_with_batch((master, _, ann, id) => {
    wait(72h)
    ann.send(recount(id, 10, 9))
    master.send(tick(id, 4, :receive, wheels: 9))
    master.send(tick(id, 4, :receive, is_done: false))
    expect credits(master).is_empty()
  })
}

test "a tick is accepted if the number was changed and changed back" with test_tabs {
  play_with_batch((master, _, ann, id) => {
    hand = new_hand("hal")
    wait(72h)
    hal = stale_list(hand)
    ann.send(recount(id, 10, 300))
    ann.send(recount(id, 300, 10))
    tick_and_reconnect(hal, receiving)
    expect credits(master) == ["hal"]
  })
}
