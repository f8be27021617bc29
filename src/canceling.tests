import test_tabs { css }
import server/scenarios { wait }
import ./helpers/samples {
  canceling_of, march, march_day, open_cellar, play_with_batch, request, tick, tight_rooms,
}
import ./helpers/users { new_farmer, new_hand }
import ./main { play }
import ./planning

with scenarios

test "a farmer cancels a batch, and another gets its room" with test_tabs {
  play(() => {
    ((_, entry), ann, bo) = (open_cellar(tight_rooms), new_farmer("ann"), new_farmer("bo"))
    tab = ann.open_tab("/batches/{ann.send(request(entry, 10, 3))}")
    expect bo.send(request(entry, 10, 3)) fails _
    tab.click("Cancel batch")
    tab.click("Keep it")
    expect tab.is_visible("Expected")
    tab.click("Cancel batch")
    tab.click("Yes, cancel it")
    expect tab.is_visible("Canceled") and not tab.is_visible("Cancel batch")
    _ = bo.send(request(entry, 10, 3))
    tab.click("My batches")
    expect tab.count(css(".cards li")) == 0 and tab.texts(css("tbody .phase")) == ["Canceled"]
  })
}

test "canceling twice frees the room only once" {
  play(() => {
    ((master, entry), ann) = (open_cellar(tight_rooms), new_farmer("ann"))
    (id, _) = (ann.send(request(entry, 5, 3)), ann.send(request(entry, 5, 3)))
    stale = canceling_of(master, id)
    ann.send(canceling_of(ann, id))
    expect master.send(stale) fails e and e.message == "This batch has already been canceled."
    expect ann.send(request(entry, 6, 3)) fails _
    _ = ann.send(request(entry, 5, 3))
  })
}

test "neither another farmer nor a hand can cancel a batch" {
  play(() => {
    ((_, entry), ann, hal) = (open_cellar(tight_rooms), new_farmer("ann"), new_hand("hal"))
    id = ann.send(request(entry, 5, 3))
    expect new_farmer("bo").send(canceling_of(ann, id)) fails e and e.kind is :not_found
    expect hal.send(canceling_of(ann, id)) fails e and e.kind is :forbidden
    expect not hal.send(Server.batches.detail(id)).may_cancel
  })
}

test "once the wheels are in, only the master can cancel" {
  play(() => {
    ((master, entry), ann) = (open_cellar(tight_rooms), new_farmer("ann"))
    id = ann.send(request(entry, 10, 1))
    expect ann.send(Server.batches.detail(id)).may_cancel
    if each(true, false) { master.send(tick(id, 1, :receive)) } else { wait(24h) }

    expect not ann.send(Server.batches.detail(id)).may_cancel
    expect ann.send(canceling_of(ann, id)) fails e and e.message.contains("Ask the cellar master")
    master.send(canceling_of(master, id))
  })
}

test "a batch that's cut short leaves today, or tomorrow if today's work has begun" {
  play(() => {
    ((master, entry), ann, is_begun) =
      (open_cellar(tight_rooms), new_farmer("ann"), each(true, false))
    id = ann.send(request(entry, 10, 1))
    wait(24h)
    if is_begun { master.send(tick(id, 2, :turn)) }

    master.send(canceling_of(master, id))

    chores = [1, 2, 3].map(day => {
      master.send(Server.work.list(march(day))).jobs.map(it => Text(it.id.chore.name)).join("+")
    })

    expect chores.join(",")
      == if is_begun { "receive+turn,turn,hand_over" } else { "receive+turn,hand_over," }
    expect (ann.send(request(entry, 10, 2)) fails _) == is_begun
  })
}

test "any of today's work keeps the room until tomorrow, and yesterday's doesn't" {
  // A tomme is received on its 1st day, moved on its 4th, and washed on its 6th.
  (day, chore) = each((1, Chore.receive), (2, Chore.turn), (4, Chore.move), (6, Chore.wash))
  is_a_day_later = each(false, true)
  play(() => {
    (master, entry) = open_cellar(tight_rooms)
    id = new_farmer("ann").send(request(entry, 10, 1))
    wait(24h * (day - 1))
    master.send(tick(id, day, chore))
    if is_a_day_later { wait(24h) }
    master.send(canceling_of(master, id))

    expect master.send(Server.batches.detail(id)).batch.stay.end() == march_day(day + 1)
    shelved = master.send(Server.planning.month(none)).days
      .map(it => it.usage[0].booked + it.usage[1].booked)
    expect shelved == List.filled_by(31, i => if i < day { 20 } else { 0 })
  })
}

test "the master can cancel on a stay's last day" {
  play(() => {
    (master, entry) = open_cellar(tight_rooms)
    id = new_farmer("ann").send(request(entry, 10, 1))
    wait(192h)
    expect master.send(Server.batches.detail(id)).may_cancel
    master.send(canceling_of(master, id))
    expect master.send(Server.batches.detail(id)).batch.stay.end() == march_day(9)
  })
}

test "a batch that has finished aging can't be canceled" {
  play(() => {
    (master, entry) = open_cellar(tight_rooms)
    id = new_farmer("ann").send(request(entry, 10, 1))
    wait(216h)
    expect master.send(canceling_of(master, id)) fails e and e.message.contains("finished aging")
  })
}

test "wheels that are cut short stay on the farm's screen, and the staff's, until they're collected"
    with test_tabs {
  play(() => {
    ((master, entry), ann) = (open_cellar(tight_rooms), new_farmer("ann"))
    id = ann.send(request(entry, 10, 1))
    wait(24h)
    master.send(tick(id, 2, :turn))
    master.send(canceling_of(master, id))

    farm = ann.open_tab("/batches")
    expect not farm.is_visible("You have no cheese in the cellar, and none on its way.")
    expect farm.texts(css(".cards .phase")) == ["Cut short"]
    expect farm.texts(css(".cards p")) == ["10 wheels · collect them tomorrow"]
    expect not master.send(Server.batches.detail(id)).may_hand_over
    farm.close()

    // After a week, today's work list no longer points to the handover.
    wait(24h * each(1, 10))
    expect ann.open_tab("/batches").is_visible("10 wheels · waiting to be collected")
    office = master.open_tab("/batches")
    expect office.texts(css(".stats dt")).last() == "Wheels cut short"
    expect office.texts(css(".stats dd")) == ["0", "0", "0", "0", "10"]
    office.click("Tomme #1")
    office.click("Mark as collected")
    expect ann.open_tab("/batches").texts(css("tbody .phase")) == ["Canceled"]
  })
}

test "a batch that's cut short is still canceled once it has been handed over" {
  play(() => {
    (master, entry) = open_cellar(tight_rooms)
    id = new_farmer("ann").send(request(entry, 10, 1))
    wait(24h)
    master.send(canceling_of(master, id))
    master.send(tick(id, 2, :hand_over))
    expect master.send(Server.batches.detail(id)).batch.phase is :canceled
  })
}

test "a batch's screen says that its stay was cut short, even once it's collected, if it had begun"
    with test_tabs {
  play_with_batch((master, entry, ann, first) => {
    second = ann.send(request(entry, 10, 4))
    ann.send(canceling_of(ann, second))
    wait(96h)
    master.send(canceling_of(master, first))

    sentence = "This stay was cut short, to end on Friday 5 March 2027."
    office = master.open_tab("/batches/{first}")
    expect office.texts(css(".phase")) == ["Cut short"] and office.is_visible(sentence)
    office.click("Mark as collected")
    expect office.texts(css(".phase")) == ["Canceled"] and office.is_visible(sentence)
    master.send(tick(first, 5, :hand_over, is_done: false))
    office.reload()
    expect office.texts(css(".phase")) == ["Cut short"] and office.is_visible(sentence)

    office.visit("/batches/{second}")
    expect office.texts(css(".phase")) == ["Canceled"] and not office.screen().contains("cut short")
    expect not office.is_visible("Mark as collected")
  })
}

test "a master whose screen still says Expected can't cancel wheels that have since come in" {
  play(() => {
    (master, entry) = open_cellar(tight_rooms)
    id = new_farmer("ann").send(request(entry, 10, 2))
    stale = canceling_of(master, id)
    wait(24h)
    if each(true, false) { master.send(tick(id, 2, :receive)) } else { wait(24h) }

    expect master.send(stale) fails e and e.code == "changed_elsewhere"
    master.send(canceling_of(master, id))
  })
}
