// Changes that touch the same days at the same moment. Either may come first, and each test says
// what has to follow from that. The master sends them all, since a shorter run gets more orders.
import calls { Edit }
import tasks
import server/scenarios { Reply, TestClient, move_clock }
import ../share/aging { Method, Recipe }
import ../share/limits { Capacity }
import ../share/stays { Phase }
import ./batches
import ./booking
import ./cellar
import ./helpers/samples {
  canceling_of, march, march_day, open_cellar, recount, request_for, tick, tight_ripening, tomme,
  with_leeway,
}
import ./main { play }
import ./people
import ./planning
import ./recipes { Entry }
import ./work

with scenarios

// `scene` is given the master, the tomme's entry and a farm's id.
fn in_many_orders(scene: fn(TestClient, Entry, Text)) {
  play(() => {
    (master, entry) = open_cellar(tight_ripening)
    master.send(Server.people.invite("Ann", "ann@example.com", :farmer))
    farms = master.send(Server.booking.desk()).farms else []
    simulate(only: [], () => scene(master, entry, farms[0].id))
  })
}

// Returns whether each call was accepted. Neither may get as far as breaking a rule of the store.
fn race(first: concurrent fn() -> Reply, second: concurrent fn() -> Reply) -> (Bool, Bool) {
  replies = tasks.map_index(2, i => if i == 0 { first() } else { second() })
  expect replies.all(reply => reply.status() < 500)
  (replies[0].status() == 200, replies[1].status() == 200)
}

fn ripening_on(master: TestClient, day_of_march: Int) -> Int {
  master.send(Server.planning.month(none)).days[day_of_march - 1].usage[1].booked
}

test "of two bookings that want the same last place, just one gets it" {
  in_many_orders((master, entry, farm) => {
    // They share only the 9th, which is one's last day and the other's first in the ripening room.
    (is_first_in, is_second_in) = race(
      () => master.post_call(request_for(farm, entry, 6, 1)),
      () => master.post_call(request_for(farm, entry, 5, 6)),
    )
    expect is_first_in != is_second_in
    expect ripening_on(master, 9) == if is_first_in { 12 } else { 10 }
  })
}

test "of a booking and a cut in the shelves that it needs, just one is accepted" {
  in_many_orders((master, entry, farm) => {
    cutting = Server.cellar.set_capacity(Edit.of(tight_ripening, Capacity {
      ..tight_ripening,
      ripening: 19,
    }))

    (is_booked, is_cut) =
      race(() => master.post_call(request_for(farm, entry, 10, 3)), () => master.post_call(cutting))
    expect is_booked != is_cut
    expect ripening_on(master, 9) == if is_booked { 20 } else { 0 }
  })
}

test "a booking that races an edit of its recipe gets the one that was read, or is refused" {
  in_many_orders((master, entry, farm) => {
    smaller = Recipe { ..tomme, method: Method { ..tomme.method, places: 1 } }
    (is_booked, is_edited) = race(
      () => master.post_call(request_for(farm, entry, 10, 3)),
      () => master.post_call(Server.recipes.update(entry.id, Edit.of(tomme, smaller))),
    )
    expect is_edited
    expect ripening_on(master, 9) == if is_booked { 20 } else { 0 }
  })
}

test "a tick that races a cancellation either keeps the wheels for the day, or is refused" {
  in_many_orders((master, entry, farm) => {
    id = master.send(request_for(farm, entry, 10, 1))
    move_clock(24h)
    canceling = canceling_of(master, id)
    (is_ticked, is_canceled) =
      race(() => master.post_call(tick(id, 2, :turn)), () => master.post_call(canceling))
    expect is_canceled
    expect master.send(Server.batches.detail(id)).batch.stay.end()
      == march_day(if is_ticked { 3 } else { 2 })
  })
}

test "of the receiving and a cancellation from a screen that says Expected, just one is accepted" {
  in_many_orders((master, entry, farm) => {
    id = master.send(request_for(farm, entry, 10, 1))
    canceling = canceling_of(master, id)
    (is_ticked, is_canceled) =
      race(() => master.post_call(tick(id, 1, :receive)), () => master.post_call(canceling))
    expect is_ticked != is_canceled
    expect master.send(Server.batches.detail(id)).batch.phase
      == if is_ticked { Phase.drying } else { Phase.canceled }
  })
}

test "two cancellations of one batch free its room once" {
  in_many_orders((master, entry, farm) => {
    _ = master.send(request_for(farm, entry, 4, 3))
    canceling = canceling_of(master, master.send(request_for(farm, entry, 6, 3)))
    (is_first_done, is_second_done) =
      race(() => master.post_call(canceling), () => master.post_call(canceling))
    expect is_first_done != is_second_done
    expect ripening_on(master, 9) == 8
  })
}

test "of a booking and the closing of a day that it needs, just one is accepted" {
  // The tomme has no leeway. It's moved on the 6th, which takes no minutes.
  in_many_orders((master, entry, farm) => {
    closing = Server.cellar.set_special_days(march(6), none, 0, "")
    (is_booked, is_closed) =
      race(() => master.post_call(request_for(farm, entry, 10, 3)), () => master.post_call(closing))
    expect is_booked != is_closed
    list = master.send(Server.work.list(march(6)))
    expect list.is_closed == is_closed and list.jobs.size == if is_booked { 1 } else { 0 }
  })
}

test "a booking that has leeway either keeps the day open, or is planned around it" {
  in_many_orders((master, strict, farm) => {
    booking = request_for(farm, with_leeway(master, strict, 1, 1), 10, 3)
    closing = Server.cellar.set_special_days(march(6), none, 0, "")
    (is_booked, is_closed) = race(() => master.post_call(booking), () => master.post_call(closing))
    expect is_booked
    expect master.send(Server.batches.list()).batches[0].stay.ripens_from()
      == march_day(if is_closed { 7 } else { 6 })
  })
}

test "a cancellation either keeps its handover's day open, or waits for the next" {
  in_many_orders((master, entry, farm) => {
    id = master.send(request_for(farm, entry, 10, 1))
    move_clock(24h * 7)  // The batch has no job on the 8th.
    canceling = canceling_of(master, id)
    closing = Server.cellar.set_special_days(march(8), none, 0, "")
    (is_canceled, is_closed) =
      race(() => master.post_call(canceling), () => master.post_call(closing))
    expect is_canceled
    expect master.send(Server.batches.detail(id)).batch.stay.end()
      == march_day(if is_closed { 9 } else { 8 })
  })
}

test "a holiday stays closed, whether a run around it comes just before it or just after" {
  in_many_orders((master, _, _) => {
    (is_closed, is_run_set) = race(
      () => master.post_call(Server.cellar.set_special_days(march(20), none, 0, "Holiday")),
      () => master.post_call(Server.cellar.set_special_days(march(19), march(21), 900, "")),
    )
    expect is_closed
    expect master.send(Server.cellar.settings()).special_days.map(it => it.minutes)
      == if is_run_set { [900, 0, 900] } else { [0] }
  })
}

// ## Changing the wheels

test "of a higher number and anything else that wants the last places, just one gets them" {
  rival = each("booking", "change", "cut")
  in_many_orders((master, entry, farm) => {
    (id, other) =
      (master.send(request_for(farm, entry, 4, 3)), master.send(request_for(farm, entry, 4, 3)))
    cutting = Server.cellar.set_capacity(Edit.of(tight_ripening, Capacity {
      ..tight_ripening,
      ripening: 19,
    }))

    (is_raised, is_rival_in) = race(
      () => master.post_call(recount(id, 4, 6)),
      () => match rival {
        "booking" => master.post_call(request_for(farm, entry, 1, 3))
        "change" => master.post_call(recount(other, 4, 5))
        else => master.post_call(cutting)
      },
    )
    expect is_raised != is_rival_in
    expect ripening_on(master, 9) == if is_raised { 20 } else if rival == "cut" { 16 } else { 18 }
  })
}

test "of two changes that began from the same number, just one is saved" {
  in_many_orders((master, entry, farm) => {
    id = master.send(request_for(farm, entry, 6, 3))
    (is_lowered, is_raised) =
      race(() => master.post_call(recount(id, 6, 5)), () => master.post_call(recount(id, 6, 8)))
    expect is_lowered != is_raised
    expect ripening_on(master, 9) == if is_lowered { 10 } else { 16 }
  })
}

test "of a change and a cancellation, just one is accepted" {
  in_many_orders((master, entry, farm) => {
    id = master.send(request_for(farm, entry, 6, 3))
    canceling = canceling_of(master, id)
    (is_changed, is_canceled) =
      race(() => master.post_call(recount(id, 6, 8)), () => master.post_call(canceling))
    expect is_changed != is_canceled
    expect ripening_on(master, 9) == if is_changed { 16 } else { 0 }
  })
}

test "of a change and the receiving of the number that it began from, just one is accepted" {
  in_many_orders((master, entry, farm) => {
    id = master.send(request_for(farm, entry, 6, 1))
    (is_changed, is_ticked) = race(
      () => master.post_call(recount(id, 6, 8)),
      () => master.post_call(tick(id, 1, :receive, wheels: 6)),
    )
    expect is_changed != is_ticked
    expect ripening_on(master, 9) == if is_changed { 16 } else { 12 }
  })
}
