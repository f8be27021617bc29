import calls { Seen }
import server/access_test { Customer }
import server/scenarios { Reply, TestClient, anonymous }
import server/two_worlds
import ../share/aging { Note, Recipe }
import ../share/limits { Capacity }
import ./batches
import ./booking
import ./canceling
import ./cellar
import ./helpers/samples {
  canceling_of, march, open_cellar, recount, request, request_for, roomy, tick, tomme,
}
import ./helpers/users { new_farmer, new_hand, new_user, signed_in }
import ./main { play }
import ./people
import ./recipes { Entry }

// This fails if a farmer can see or change what's another's, or use what's only for staff. It finds
// each export by itself. What the app is meant to share is listed here.
test "each route keeps users apart" with scenarios {
  set_time_limit(5m)
  access_test.run(play_in_open_cellar, set_up_users, [
    :shared("/_calls/account/join"),
    :shared("/_calls/reset/*"),
    :shared("/_calls/recipes/list"),
  ])
}

// The test books many batches of its own, so the cellar has to be too large for it to fill.
fn play_in_open_cellar(scene: fn()) {
  play(() => {
    _ = open_cellar(Capacity {
      drying: 1_000_000,
      ripening: 1_000_000,
      week: List.filled(7, 100_000),
    })

    scene()
  })
}

// What a hand may use comes after `except`, so that a route that's added later is refused too.
const only_for_masters = """
  /_calls/people/* /_calls/cellar/* /_calls/recipes/* except /_calls/recipes/list
  """

// This is called for each of two farmers, on one server. If the test can't make an export work, it
// prints a line to add here.
fn set_up_users(name: Str) -> Customer {
  (farmer, signed_out, master) = (new_farmer(name), new_farmer("old-{name}"), signed_in("admin"))
  expect signed_out.post("/_calls/sign_out", "").status() == 204
  (hand, (leaver, leaver_id)) = (new_hand("hand-{name}"), new_user("left-{name}", :hand))

  entry = copy farmer.send(Server.recipes.list())[0]
  note = Note.of("From {name}") else panic("that's short")
  awaited = farmer.send(Server.booking.book(Seen.of(entry), 10, march(3), note, none))
  farmer.send(recount(awaited, 10, 9))
  arrived = farmer.send(request(entry, 10, 1))
  for is_done in [false, true] { hand.send(tick(arrived, 1, :receive, is_done: is_done)) }

  unwanted = farmer.send(Server.batches.detail(farmer.send(request(entry, 10, 5)))).batch
  farmer.send(Server.canceling.cancel(Seen.of(unwanted)))

  Customer {
    people: [farmer],
    staff: [copy master, copy hand],  // They may see every farm's batches.
    staff_only: [only_for_masters, "/_calls/work/*", "/_calls/planning/*"],
    refused: [
      (signed_out, "/_calls/account/me"),
      (copy hand, only_for_masters),
      (hand, "/_calls/booking/book /_calls/canceling/* /_calls/recounting/*"),
    ],
    leavers: [(leaver, master.new_call(Server.people.set_disabled(leaver_id, true)))],
  }
}

// Each test below plays a scene twice, changing only a secret, and fails if any route then sends an
// outsider something different.

test "only the master can tell what a farmer's email address is" with scenarios {
  set_time_limit(5m)
  two_worlds.run(play, worlds => {
    ((master, entry), bo) = (open_cellar(roomy), new_farmer("bo"))
    _ = worlds.secretly_either(
      owner: master,
      outsiders: [copy bo, anonymous()],
      () => master.post_call(Server.people.invite("Ann", "ann@example.com", :farmer)),
      () => master.post_call(Server.people.invite("Ann", "amy@example.com", :farmer)),
    )
    ask_about_room(bo, entry)
  })
}

// A farmer can tell how much room is left, and has to be able to. Here there's the same amount in
// both worlds.
test "a farmer can't tell whose batch takes the room, of which recipe, or with what note"
    with scenarios {
  set_time_limit(5m)
  two_worlds.run(play, worlds => {
    ((master, entry), bo) = (open_cellar(roomy), new_farmer("bo"))
    ((_, ann_id), (_, cy_id)) = (new_user("ann"), new_user("cy"))
    twin = Recipe { ..tomme, name: "Twin" }
    twin_entry = Entry { id: master.send(Server.recipes.add(twin)), recipe: twin, is_offered: true }
    _ = worlds.secretly_either(
      owner: master,
      outsiders: [copy bo, anonymous()],
      () => book_for(master, ann_id, entry, "Raw milk"),
      () => book_for(master, cy_id, twin_entry, "Pasteurized"),
    )
    ask_about_room(bo, entry)
  })
}

// Twenty wheels take the same room in one batch as in two, and a canceled batch takes none. What
// the farmer is given afterward, such as a batch's number or a recipe's id, mustn't count them.
test "a farmer can't tell how many batches there are, or that one was canceled or worked on"
    with scenarios {
  set_time_limit(5m)
  two_worlds.run(play, worlds => {
    ((master, entry), bo) = (open_cellar(roomy), new_farmer("bo"))
    ((_, ann_id), (_, cy_id)) = (new_user("ann"), new_user("cy"))
    _ = worlds.secretly_either(
      owner: master,
      outsiders: [copy bo, anonymous()],
      () => master.post_call(request_for(ann_id, entry, 20, 1)),
      () => {
        master.send(canceling_of(master, master.send(request_for(ann_id, entry, 7, 2))))
        arrived = master.send(request_for(ann_id, entry, 10, 1))
        master.send(tick(arrived, 1, :receive))
        master.post_call(request_for(cy_id, entry, 10, 1))
      },
    )
    _ = master.send(Server.recipes.add(Recipe { ..tomme, name: "Brie" }))
    ask_about_room(bo, entry)
  })
}

test "a farmer can't tell why a day is closed" with scenarios {
  set_time_limit(5m)
  two_worlds.run(play, worlds => {
    ((master, entry), bo) = (open_cellar(roomy), new_farmer("bo"))
    _ = worlds.secretly_either(
      owner: master,
      outsiders: [copy bo, anonymous()],
      () => master.post_call(Server.cellar.set_special_days(march(10), none, 0, "A wedding")),
      () => master.post_call(Server.cellar.set_special_days(march(10), none, 0, "A funeral")),
    )
    ask_about_room(bo, entry)
    _ = bo.send(Server.booking.check_room(entry.id, 1, march(10)))
    _ = bo.post_call(request(entry, 1, 10))
  })
}

fn book_for(master: TestClient, farm_id: Text, entry: Entry, note: Note) -> Reply {
  master.post_call(Server.booking.book(Seen.of(entry), 10, march(3), note, farm_id))
}

// These have too many inputs for two_worlds to find the calls that touch another farm's days.
fn ask_about_room(farmer: TestClient, entry: Entry) {
  id = farmer.send(request(entry, 1, 3))
  _ = farmer.post_call(recount(id, 1, 10_000))
  _ = farmer.send(Server.booking.check_room(entry.id, 499, march(3)))
  _ = farmer.send(Server.booking.fitting_days(entry.id, 499, march(3)))
  _ = farmer.post_call(request(entry, 499, 3))
}
