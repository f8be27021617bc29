// Ann's ten tommes arrive on Thursday the 4th, in a cellar that's closed on Sundays.
import calls { Edit }
import test_tabs { BrowserTab, css }
import server/scenarios { TestClient, becomes_true, kill, start, wait }
import ../share/limits { Capacity }
import ../share/stays { Chore }
import ./batches
import ./cellar
import ./helpers/samples {
  booked_in_march, canceling_of, jobs_of, march, play_with_batch, recount, request, set_capacity,
  six_days, tick,
}
import ./helpers/users { id_of, new_farmer, new_hand, signed_in }
import ./people
import ./planning
import ./recipes

with scenarios

const planned_jobs = "receive 4, turn 4 5 6 9 11 13, move 8, wash 10 13, hand_over 15"
const already_in = "These wheels are already in the cellar, so their number can't be changed."

fn wheels_in(reader: TestClient, id: Text) -> Wheels {
  reader.send(Server.batches.detail(id)).batch.stay.wheels
}

fn is_offered_to(reader: TestClient, id: Text) -> Bool {
  reader.send(Server.batches.detail(id)).may_change_wheels
}

test "the shelves and minutes follow the new number on every day, and nothing else changes" {
  play_with_batch((master, _, ann, id) => {
    var expected = ann.send(Server.batches.list())
    ann.send(recount(id, 10, 13))
    if each(false, true) {
      kill()
      start([])
    }

    expected.batches[0].stay.wheels = 13
    expect ann.send(Server.batches.list()) == expected
    expect jobs_of(master, id) == planned_jobs
    expect booked_in_march(master, :drying) == [0, 0, 0, 26, 26, 26, 26, 0, 0, 0, 0, 0, 0, 0, 0]
    expect booked_in_march(master, :ripening)
      == [0, 0, 0, 0, 0, 0, 0, 26, 26, 26, 26, 26, 26, 26, 0]
    expect booked_in_march(master, :labor) == [0, 0, 0, 7, 7, 7, 0, 0, 7, 20, 7, 0, 27, 0, 0]
  })
}

test "a lower number frees room for another farm" {
  play_with_batch((master, entry, ann, id) => {
    set_capacity(master, Capacity { ..six_days, drying: 30 })
    bo = new_farmer("bo")
    expect bo.send(request(entry, 10, 4)) fails e and e.message.contains("hasn't enough space")
    ann.send(recount(id, 10, 5))
    _ = bo.send(request(entry, 10, 4))
    expect booked_in_march(master, :drying)[3] == 30
    expect booked_in_march(master, :labor)[3] == 8 and booked_in_march(master, :labor)[12] == 31
  })
}

test "a higher number needs room on every day, but only for the wheels that it adds" {
  // Beside Bo's 5 wheels, each of these has room for just 15 of Ann's.
  (capacity, reason) = each(
    (Capacity { ..six_days, drying: 40 }, "The drying room hasn't enough space on Thursday 4"),
    (Capacity { ..six_days, ripening: 40 }, "The ripening room hasn't enough space on Monday 8"),
    (
      Capacity { ..six_days, week: [600, 600, 600, 600, 600, 42, 0] },
      "The staff haven't enough time on Saturday 13",
    ),
  )
  play_with_batch((master, entry, ann, id) => {
    bos = new_farmer("bo").send(request(entry, 5, 4))
    set_capacity(master, capacity)
    month = master.send(Server.planning.month(none))
    for client in [copy ann, copy master] {
      expect client.send(recount(id, 10, 16)) fails e
        and e.field == "wheels"
        and e.message == "{reason} March 2027. This batch can have up to 15 wheels."
    }

    expect master.send(Server.planning.month(none)) == month
    ann.send(recount(id, 10, 15))
    expect wheels_in(ann, id) == 15 and wheels_in(master, bos) == 5
  })
}

test "a batch keeps its recipe and its days, although the recipe and the closed days have changed" {
  play_with_batch((master, entry, ann, id) => {
    var edited = copy entry.recipe
    edited.method.places = 4
    _ = master.send(Server.recipes.update(entry.id, Edit.of(entry.recipe, edited)))
    master.send(Server.recipes.set_offered(entry.id, false))
    master.send(Server.cellar.set_special_days(march(7), none, 600, ""))

    ann.send(recount(id, 10, 12))
    expect jobs_of(master, id) == planned_jobs
    expect booked_in_march(master, :drying)[..8] == [0, 0, 0, 24, 24, 24, 24, 0]
    expect booked_in_march(master, :labor) == [0, 0, 0, 6, 6, 6, 0, 0, 6, 18, 6, 0, 24, 0, 0]
  })
}

test "the number can be changed through the arrival day, while no work is ticked" {
  chore = each(Chore.receive, Chore.turn)
  play_with_batch((master, _, ann, id) => {
    hal = new_hand("hal")
    wait(72h)
    ann.send(recount(id, 10, 9))
    hal.send(tick(id, 4, chore, wheels: 9))
    for client in [copy ann, copy master] { expect_wheels_are_in(client, id, 9) }

    hal.send(tick(id, 4, chore, wheels: 9, is_done: false))
    wait(13h)  // It's now the last hour of the 4th in Paris.
    expect is_offered_to(ann, id) and is_offered_to(master, id)
    master.send(recount(id, 9, 8))
    wait(1h)
    for client in [copy ann, copy master] { expect_wheels_are_in(client, id, 8) }
  })
}

fn expect_wheels_are_in(client: TestClient, id: Text, wheels: Wheels) {
  expect not is_offered_to(client, id)
  for wanted in [wheels, 7] {
    expect client.send(recount(id, wheels, wanted)) fails e and e.message == already_in
  }

  expect wheels_in(client, id) == wheels
}

test "a hand is refused, and another farmer can't tell that the batch exists" {
  play_with_batch((_, _, ann, id) => {
    (hal, bo) = (new_hand("hal"), new_farmer("bo"))
    expect not is_offered_to(hal, id)
    expect hal.send(recount(id, 10, 9)) fails e
      and e.message == "Only its farmer or the cellar master can change a batch's wheels."
    for (batch_id, seen) in [(copy id, 10), (copy id, 11), (Text("missing"), 10)] {
      expect bo.send(recount(batch_id, seen, 9)) fails e
        and e.kind is :not_found
        and e.message == "There's no such batch."
    }

    expect wheels_in(ann, id) == 10
  })
}

test "a farmer who has become a hand is refused too, and can still cancel" {
  play_with_batch((master, _, _, id) => {
    master.send(Server.people.set_role(id_of(master, "ann"), :hand))
    ann = signed_in("ann")
    expect ann.send(recount(id, 10, 9)) fails e and e.kind is :forbidden
    ann.send(canceling_of(ann, id))
  })
}

test "the master can change a disabled farm's wheels" {
  play_with_batch((master, _, _, id) => {
    master.send(Server.people.set_disabled(id_of(master, "ann"), true))
    master.send(recount(id, 10, 11))
    expect wheels_in(master, id) == 11
  })
}

test "the same number changes nothing" {
  play_with_batch((master, _, ann, id) => {
    month = master.send(Server.planning.month(none))
    ann.send(recount(id, 10, 10))
    expect master.send(Server.planning.month(none)) == month
  })
}

test "a change isn't one of a farm's 400 batches, and can be made after them" {
  set_time_limit(120s)
  play_with_batch((_, entry, ann, id) => {
    ann.send(recount(id, 10, 11))
    ann.send(recount(id, 11, 10))
    for n in 1..400 { _ = ann.send(request(entry, 1, 4 + 7 * (n % 50))) }
    expect ann.send(request(entry, 1, 4)) fails e and e.message.contains("400 batches a day")
    ann.send(recount(id, 10, 9))
    expect wheels_in(ann, id) == 9
  })
}

test "a change that began from another number is refused, and so is one after a cancellation" {
  play_with_batch((master, _, ann, id) => {
    stale_canceling = canceling_of(ann, id)
    master.send(recount(id, 10, 8))
    expect ann.send(recount(id, 10, each(12, 10, 8))) fails e and e.code == "changed_elsewhere"
    expect ann.send(stale_canceling) fails e and e.code == "changed_elsewhere"
    expect wheels_in(ann, id) == 8

    ann.send(recount(id, 8, 12))
    ann.send(canceling_of(ann, id))
    for client in [copy ann, copy master] {
      expect not is_offered_to(client, id)
      expect client.send(recount(id, 12, 9)) fails e
        and e.message == "This batch has been canceled, so its wheels can't be changed."
    }

    month = master.send(Server.planning.month(none))
    expect month.days.all(day => day.usage.all(it => it.booked == 0))
  })
}

// ## Through the page

fn begin_change(client: TestClient, id: Str) -> BrowserTab {
  tab = client.open_tab("/batches/{id}")
  tab.click("Change wheels")
  tab
}

fn save(tab: BrowserTab, typed: Str) {
  tab.type("Wheels", typed)
  tab.click("Save")
}

test "a farmer changes the number on the batch's screen, and every screen follows" with test_tabs {
  play_with_batch((master, _, ann, id) => {
    work = master.open_tab("/work?date=2027-03-04")
    tab = begin_change(ann, id)
    expect tab.value("Wheels") == "10"
    save(tab, "13")
    expect tab.count(css("dialog")) == 0
    expect tab.texts(css("hgroup > *")) == ["Tomme #1", "13 wheels from ann"]
    expect tab.is_visible("Raw milk")
    tab.click("My batches")
    expect tab.texts(css(".cards p")) == ["13 wheels · bring them in 3 days"]

    expect becomes_true(10s, () => work.is_visible("Receive 13 wheels into the drying room"))
    work.visit("/work?date=2027-03-13")
    expect work.texts(css(".job strong")) == ["Turn 13 wheels", "Wash 13 wheels"]
    expect work.texts(css(".job .number")) == ["7 min", "20 min"]
    work.visit("/calendar")
    expect work.texts(css(".lane-name small")) == ["ann · 13 wheels"]
    expect work.texts(css("a[href$='03-04'] .figure")) == ["26/1000", "0/1000", "7/600"]
  })
}

test "a number that's out of range or lacks room is refused beside the field" with test_tabs {
  play_with_batch((_, _, ann, id) => {
    tab = begin_change(ann, id)
    for typed in ["0", "10001"] {
      save(tab, typed)
      expect tab.texts(css("label + .field-error")) == ["Enter from 1 to 10,000 wheels."]
    }

    save(tab, "10000")
    expect tab.texts(css("label + .field-error")) == [
      "The drying room hasn't enough space on Thursday 4 March 2027. This batch can have up to 300 wheels.",
    ]
    save(tab, "10")
    expect tab.count(css("dialog")) == 0 and wheels_in(ann, id) == 10
  })
}

test "leaving the dialog changes nothing, and it starts from the present number again"
    with test_tabs {
  play_with_batch((_, _, ann, id) => {
    tab = begin_change(ann, id)
    tab.type("Wheels", "13")
    wait(5s)
    match each("cancel", "escape", "reload") {
      "cancel" => tab.click("Cancel")
      "escape" => tab.press("escape")
      else => tab.reload()
    }

    tab.click("Change wheels")
    expect tab.value("Wheels") == "10" and wheels_in(ann, id) == 10
  })
}

test "a change is refused if the master saved one meanwhile, whether or not the page has heard"
    with test_tabs {
  (is_typed_first, has_heard) = (each(true, false), each(true, false))
  play_with_batch((master, _, ann, id) => {
    tab = begin_change(ann, id)
    if is_typed_first { tab.type("Wheels", "12") }
    if not has_heard { tab.set_network(:offline) }
    master.send(recount(id, 10, 8))
    if has_heard {
      expect becomes_true(10s, () => tab.is_visible("8 wheels from ann"))
    }

    if not is_typed_first { tab.type("Wheels", "12") }
    tab.set_network(:ok)
    tab.click("Save")
    expect tab.has_text(css(".form-error"), "changed") and wheels_in(ann, id) == 8

    tab.click("Cancel")
    tab.click("Change wheels")
    expect tab.value("Wheels") == "8"
    save(tab, "12")
    tab.click("Cancel batch")
    tab.click("Yes, cancel it")
    expect tab.is_visible("Canceled") and tab.is_visible("12 wheels from ann")
    expect not tab.is_visible("Change wheels")
  })
}

test "someone else's change stops a cancellation once, but not a change that's begun after it"
    with test_tabs {
  play_with_batch((master, _, ann, id) => {
    tab = ann.open_tab("/batches/{id}")
    master.send(recount(id, 10, 8))
    expect becomes_true(10s, () => tab.is_visible("8 wheels from ann"))
    tab.click("Change wheels")
    save(tab, "9")
    expect wheels_in(ann, id) == 9

    master.send(recount(id, 9, 7))
    expect becomes_true(10s, () => tab.is_visible("7 wheels from ann"))
    for phase in ["Expected", "Canceled"] {
      tab.click("Cancel batch")
      tab.click("Yes, cancel it")
      expect tab.is_visible(phase)
    }
  })
}

test "the change isn't offered to a hand, or once the wheels are in, and an open dialog says why"
    with test_tabs {
  play_with_batch((master, _, ann, id) => {
    hal = new_hand("hal")
    wait(72h)
    hals = hal.open_tab("/batches/{id}")
    expect hals.is_visible("Tomme #1") and not hals.is_visible("Change wheels")

    (farm, office) = (begin_change(ann, id), master.open_tab("/batches/{id}"))
    hal.send(tick(id, 4, :receive))
    expect becomes_true(10s, () => not office.is_visible("Change wheels"))
    save(farm, "9")
    expect farm.texts(css(".form-error")) == [already_in]
    farm.click("Cancel")
    expect not farm.is_visible("Change wheels")

    hal.send(tick(id, 4, :receive, is_done: false))
    expect becomes_true(10s, () => office.is_visible("Change wheels"))
    office.click("Change wheels")
    save(office, "8")
    expect becomes_true(10s, () => farm.is_visible("8 wheels from ann"))
  })
}

test "a change whose reply is lost is saved, and isn't taken for someone else's" with test_tabs {
  play_with_batch((master, _, ann, id) => {
    tab = begin_change(ann, id)
    tab.set_network(:lost_reply(1))
    save(tab, "13")
    wait(1m)
    expect tab.count(css("dialog")) == 0 and tab.is_visible("13 wheels from ann")
    expect booked_in_march(master, :drying)[3] == 26
  })
}
