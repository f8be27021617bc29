import tasks
import server/scenarios { anonymous, kill, start, wait }
import ../share/aging { Recipe }
import ../share/limits { Capacity }
import ./account { joined }
import ./main { play }
import ./people { invited }
import ./samples { march, open_cellar, request, roomy, tomme }

with scenarios

// It has room to ripen ten tommes at a time.
const tight = Capacity { ..roomy, ripening: 20 }

test "a batch that doesn't fit is told why, and the date that's suggested is accepted" {
  play(() => {
    ((_, entry), ann, bo) = (open_cellar(tight), joined("ann"), joined("bo"))
    _ = ann.send(request(entry, 10, 3))
    expect bo.send(request(entry, 1, 2)) fails e
      and e.message
        == "This batch wasn't booked. The ripening room hasn't enough space on Saturday 6 March 2027. The next arrival date that fits is Tuesday 9 March 2027."
    expect bo.send(request(entry, 1, 8)) fails _
    _ = bo.send(request(entry, 1, 9))
  })
}

test "five farmers race for room for two batches, and exactly two get it" {
  play(() => {
    simulate(only: [], () => {
      (_, entry) = open_cellar(tight)
      farmers = ["ann", "bo", "cy", "di", "ed"].map(name => joined(name))
      replies = tasks.map_index(farmers.size, i => farmers[i].post_call(request(entry, 5, 3)))
      expect replies.count(reply => reply.status() == 200) == 2
      expect replies.count(reply => reply.contains("fits is Tuesday 9 March 2027")) == 3
    })
  })
}

test "a booking is made once and kept, even if it's sent again after the server is killed" {
  play(() => {
    ((_, entry), ann) = (open_cellar(tight), joined("ann"))
    same_call = ann.with_header("idempotency-key", "k1")
    id = same_call.send(request(entry, 5, 3))
    kill()
    start([])
    expect same_call.send(request(entry, 5, 3)) == id
    expect ann.send(request(entry, 6, 3)) fails _
    _ = ann.send(request(entry, 5, 3))
  })
}

test "an arrival is from today, as it is in Paris, to 365 days ahead" {
  play(() => {
    ((_, entry), ann) = (open_cellar(roomy), joined("ann"))
    expect ann.send(request(entry, 1, 0)) fails e and e.message == "That date has passed."
    expect ann.send(request(entry, 1, 367)) fails e and e.message.contains("up to a year ahead")
    _ = ann.send(request(entry, 1, 366))
    _ = ann.send(request(entry, 1, 1))
    wait(14h)  // It's now just after 23:00 in UTC.
    expect ann.send(request(entry, 1, 1)) fails e and e.message == "That date has passed."
  })
}

test "a recipe that's been edited or retired since it was read isn't booked" {
  play(() => {
    ((master, entry), ann) = (open_cellar(roomy), joined("ann"))
    _ = master.send(Server.recipes.update(entry.id, calls.Edit.of(tomme, Recipe {
      ..tomme,
      name: "Brie",
    })))

    expect ann.send(request(entry, 1, 3)) fails e and e.message.contains("has just been changed")
    master.send(Server.recipes.set_offered(entry.id, false))
    expect ann.send(request(entry, 1, 3)) fails e and e.message.contains("no longer offered")
  })
}

test "only the master books for someone else, and only for a farm" {
  play(() => {
    (master, entry) = open_cellar(roomy)
    ((_, ann_id), bo, (hal, hal_id)) = (invited("ann"), joined("bo"), invited("hal", :hand))
    for_ann = Server.booking.book(Seen.of(entry), 1, march(3), "", ann_id)
    expect bo.send(for_ann) fails e and e.kind is :forbidden
    expect hal.send(for_ann) fails e and e.kind is :forbidden
    expect hal.send(request(entry, 1, 3)) fails e and e.kind is :forbidden
    expect anonymous().send(request(entry, 1, 3)) fails e and e.kind is :signed_out
    for no_farm in [none, some(hal_id), some("nobody")] {
      expect master.send(Server.booking.book(Seen.of(entry), 1, march(3), "", no_farm)) fails e
        and e.message == "Choose a farm."
    }

    _ = master.send(for_ann)
  })
}
