import calls { Edit }
import tasks
import test_tabs { css }
import server/scenarios { anonymous, becomes_true, kill, start, wait }
import ../share/aging { Recipe }
import ../share/limits { Capacity }
import ./batches
import ./helpers/samples {
  canceling_of, march, march_day, open_cellar, open_six_days, request, request_for, roomy,
  tight_ripening, tomme,
}
import ./helpers/screens { fill_in }
import ./helpers/users { new_farmer, new_hand, new_user }
import ./main { play }
import ./people

with scenarios

test "a batch that doesn't fit is told why, and the date that's suggested is accepted" {
  play(() => {
    ((_, entry), ann, bo) = (open_cellar(tight_ripening), new_farmer("ann"), new_farmer("bo"))
    _ = ann.send(request(entry, 10, 3))
    expect bo.send(request(entry, 1, 2)) fails e
      and e.message
        == "This batch wasn't booked. The ripening room hasn't enough space on Saturday 6 March 2027. The next arrival date that fits is Tuesday 9 March 2027."
    expect bo.send(request(entry, 1, 8)) fails _
    _ = bo.send(request(entry, 1, 9))
  })
}

test "five farmers race for room for two batches, and exactly two get it" {
  play(() => {
    simulate(only: [], () => {
      (_, entry) = open_cellar(tight_ripening)
      farmers = ["ann", "bo", "cy", "di", "ed"].map(name => new_farmer(name))
      replies = tasks.map_index(farmers.size, i => farmers[i].post_call(request(entry, 5, 3)))
      expect replies.count(reply => reply.status() == 200) == 2
      expect replies.count(reply => reply.contains("fits is Tuesday 9 March 2027")) == 3
    })
  })
}

test "a booking is made once and kept, even if it's sent again after the server is killed" {
  play(() => {
    ((_, entry), ann) = (open_cellar(tight_ripening), new_farmer("ann"))
    same_call = ann.with_header("idempotency-key", "k1")
    id = same_call.send(request(entry, 5, 3))
    kill()
    start([])
    expect same_call.send(request(entry, 5, 3)) == id
    expect ann.send(request(entry, 6, 3)) fails _
    _ = ann.send(request(entry, 5, 3))
  })
}

test "an arrival is from today, as it is in Paris, to 365 days ahead" {
  play(() => {
    ((_, entry), ann) = (open_cellar(roomy), new_farmer("ann"))
    expect ann.send(request(entry, 1, 0)) fails e and e.message == "That date has passed."
    expect ann.send(request(entry, 1, 367)) fails e and e.message.contains("up to a year ahead")
    _ = ann.send(request(entry, 1, 366))
    _ = ann.send(request(entry, 1, 1))
    wait(14h)  // It's now just after 23:00 in UTC.
    expect ann.send(request(entry, 1, 1)) fails e and e.message == "That date has passed."
  })
}

// The days are around each end of the window, and around those that another farm has filled.
test "what the form says of a date is what a booking for it then does" {
  play(() => {
    ((_, entry), ann) = (open_cellar(tight_ripening), new_farmer("ann"))
    _ = new_farmer("bo").send(request(entry, 10, 8))
    for (day, is_free) in [
      (0, false), (1, true), (2, true), (3, false), (13, false), (14, true), (366, true),
      (367, false),
    ] {
      verdict = ann.send(Server.booking.check_room(entry.id, 1, march(day)))
      marked = ann.send(Server.booking.fitting_days(entry.id, 1, march(day))).days else []
      expect (verdict is :fits(_)) == is_free and marked.has(march_day(day)) == is_free

      booking = request(entry, 1, day)
      match verdict {
        :fits(_) => _ = ann.send(booking)
        :unavailable(reason) => expect ann.send(booking) fails e and e.message == reason
        :refused(offer) => expect ann.send(booking) fails e
          and e.message == "This batch wasn't booked. {offer.reason()} {offer.suggestion()}"
      }
    }
  })
}

test "the last date that's open can be suggested, and none after it" {
  play(() => {
    ((_, entry), ann, last_open) = (open_cellar(tight_ripening), new_farmer("ann"), 366)
    is_in_time = each(true, false)
    day = if is_in_time { last_open - 6 } else { last_open - 5 }
    _ = ann.send(request(entry, 10, day))
    suggestion = if is_in_time { "fits is Tuesday 29 February 2028" } else { "No later date" }
    expect ann.send(request(entry, 10, day)) fails e and e.message.contains(suggestion)
  })
}

test "a recipe that's been edited or retired since it was read isn't booked" {
  play(() => {
    ((master, entry), ann) = (open_cellar(roomy), new_farmer("ann"))
    _ = master.send(Server.recipes.update(entry.id, Edit.of(tomme, Recipe {
      ..tomme,
      name: "Brie",
    })))

    expect ann.send(request(entry, 1, 3)) fails e and e.message.contains("has just been changed")
    master.send(Server.recipes.set_offered(entry.id, false))
    expect ann.send(request(entry, 1, 3)) fails e and e.message.contains("no longer offered")
    expect ann.send(Server.booking.check_room(entry.id, 1, march(3))) is :unavailable(_)
    expect ann.send(Server.booking.fitting_days(entry.id, 1, march(3))).days is none
  })
}

test "only the master books for someone else, and only for a farm" {
  play(() => {
    (master, entry) = open_cellar(roomy)
    ((_, ann_id), bo, (hal, hal_id)) = (new_user("ann"), new_farmer("bo"), new_user("hal", :hand))
    for_ann = Server.booking.book(Seen.of(entry), 1, march(3), "", ann_id)
    expect bo.send(for_ann) fails e and e.kind is :forbidden
    expect hal.send(for_ann) fails e and e.kind is :forbidden
    expect hal.send(request(entry, 1, 3)) fails e and e.kind is :forbidden
    expect hal.send(Server.booking.desk()) fails e and e.kind is :forbidden
    expect anonymous().send(request(entry, 1, 3)) fails e and e.kind is :signed_out
    for no_farm in [none, some(hal_id), some("nobody")] {
      expect master.send(Server.booking.book(Seen.of(entry), 1, march(3), "", no_farm)) fails e
        and e.message == "Choose a farm."
    }

    _ = master.send(for_ann)
  })
}

test "a disabled farm keeps its batches, and can't be booked for until it's enabled" {
  play(() => {
    ((master, entry), (_, ann_id)) = (open_cellar(tight_ripening), new_user("ann"))
    _ = master.send(request_for(ann_id, entry, 9, 3))
    master.send(Server.people.set_disabled(ann_id, true))
    expect master.send(request_for(ann_id, entry, 1, 3)) fails e and e.message == "Choose a farm."
    expect master.send(Server.booking.desk()).farms is some([])
    expect master.send(Server.booking.check_room(entry.id, 2, march(3))) is :refused(_)

    master.send(Server.people.set_disabled(ann_id, false))
    _ = master.send(request_for(ann_id, entry, 1, 3))
    expect master.send(Server.batches.list()).batches.map(it => copy it.farm) == ["ann", "ann"]
  })
}

// A batch is kept for good, even if it's canceled, and every one is sent to the staff's list.
test "a farmer can book for every open date in one day, and can't add batches without end" {
  set_time_limit(120s)
  play(() => {
    ((master, entry), (ann, ann_id)) = (open_cellar(roomy), new_user("ann"))
    for day in 1..=366 { _ = ann.send(request(entry, 1, day)) }
    for _ in 367..400 { ann.send(canceling_of(ann, ann.send(request(entry, 1, 3)))) }

    kill()
    start([])
    replies = tasks.map_index(3, _ => ann.post_call(request(entry, 1, 3)))
    expect replies.count(reply => reply.status() == 200) == 1
    expect ann.send(request(entry, 1, 3)) fails e
      and e.message
        == "A farm can book up to 400 batches a day. Try again tomorrow, or ask the cellar master."

    _ = new_farmer("bo").send(request(entry, 1, 3))
    _ = master.send(request_for(ann_id, entry, 1, 3))
    wait(14h)  // It's now just after midnight in Paris.
    _ = ann.send(request(entry, 1, 3))
  })
}

test "a farmer has all 400 batches again on the next day, and no more" {
  set_time_limit(120s)
  play(() => {
    ((_, entry), ann) = (open_cellar(roomy), new_farmer("ann"))
    for today in [1, 2] {
      for n in 0..400 { _ = ann.send(request(entry, 1, today + n % 100)) }
      expect ann.send(request(entry, 1, 200)) fails e and e.message.contains("400 batches a day")
      wait(24h)
    }
  })
}

// ## Through the page

test "a farmer sees which dates fit, takes the suggested one, and is confirmed" with test_tabs {
  play(() => {
    (_, entry) = open_cellar(tight_ripening)
    _ = new_farmer("bo").send(request(entry, 7, 10))
    tab = new_farmer("ann").open_tab("/recipes")
    tab.click("Book Tomme")
    tab.type("Wheels", "5")
    expect tab.texts(css(".full")) == List.filled_by(11, i => Text("{i + 5}"))
    expect tab.count(css(".fits")) == 20

    tab.click("Monday 8 March 2027, no room")
    expect tab.is_visible("The ripening room hasn't enough space on Saturday 13 March 2027.")
    tab.click("Arrive on 16 Mar instead")
    expect tab.texts(css(".stay-dates dd")) == ["16 Mar 2027", "19 Mar 2027", "25 Mar 2027"]
    tab.type("Note for the cellar", "Morning milk")
    tab.click("Book this batch")
    expect tab.is_visible("The batch is confirmed.") and tab.is_visible("5 wheels from ann")
    expect tab.is_visible("Morning milk") and tab.is_visible("16 Mar 2027")
  })
}

test "a farmer can keep their date by bringing fewer wheels" with test_tabs {
  play(() => {
    _ = open_cellar(tight_ripening)
    tab = new_farmer("ann").open_tab("/book")
    fill_in(tab, 25, 3)
    expect tab.is_visible("No later date that's open for booking fits this many wheels.")
    tab.click("Keep the date, with 10 wheels")
    expect tab.value("Wheels") == "10" and tab.is_visible("There's room on every day of the stay.")
  })
}

test "of two farmers who both see room, the slower is offered the next date" with test_tabs {
  play(() => {
    _ = open_cellar(tight_ripening)
    (ann, bo) = (new_farmer("ann").open_tab("/book"), new_farmer("bo").open_tab("/book"))
    fill_in(ann, 6, 3)
    fill_in(bo, 6, 3)
    bo.set_network(:late_request(2s))
    bo.click("Book this batch")
    ann.click("Book this batch")
    wait(10s)
    expect ann.is_visible("6 wheels from ann")
    expect bo.has_text(css("form"), "This batch wasn't booked.")
    expect bo.is_visible("Arrive on 9 Mar instead") and bo.value("Wheels") == "6"
  })
}

test "a batch is booked once, whatever the network does" with test_tabs {
  play(() => {
    (_, ann) = (open_cellar(roomy), new_farmer("ann"))
    tab = ann.open_tab("/book")
    fill_in(tab, 6, 3)
    tab.set_network(each(:lost_request(1), :lost_reply(1), :repeat(5s)))
    tab.click("Book this batch")
    wait(45s)
    expect ann.send(Server.batches.list()).batches.size == 1
  })
}

test "a farmer is stopped once if the recipe changes while they fill in the form" with test_tabs {
  play(() => {
    ((master, entry), ann) = (open_cellar(roomy), new_farmer("ann"))
    tab = ann.open_tab("/book")
    fill_in(tab, 6, 3)
    var longer = copy tomme
    longer.method.ripening.days = 60
    _ = master.send(Server.recipes.update(entry.id, Edit.of(tomme, longer)))
    wait(10s)
    tab.click("Book this batch")
    expect ann.send(Server.batches.list()).batches.is_empty()
    expect tab.is_visible("60 days in the ripening room")
    tab.click("Book this batch")
    expect ann.send(Server.batches.list()).batches[0].stay.recipe == longer
  })
}

test "the form keeps what's typed for another recipe, and says when that one is retired"
    with test_tabs {
  play(() => {
    (master, entry) = open_six_days()
    brie_id = master.send(Server.recipes.add(Recipe { ..entry.recipe, name: "Brie" }))
    tab = new_farmer("ann").open_tab("/book")
    fill_in(tab, 6, 9)
    tab.type("Note for the cellar", "Raw milk")
    tab.click("Brie")
    expect ["Wheels", "Arrival", "Note for the cellar"].map(label => tab.value(label))
      == ["6", "2027-03-09", "Raw milk"]

    for (id, notice) in [
      (brie_id, "That recipe is no longer offered. Choose another."),
      (entry.id, "The cellar isn't offering any recipes yet."),
    ] {
      master.send(Server.recipes.set_offered(id, false))
      expect becomes_true(10s, () => tab.is_visible(notice))
    }
  })
}

test "mistakes in the form are explained" with test_tabs {
  play(() => {
    (_, ann) = (open_cellar(roomy), new_farmer("ann"))
    tab = ann.open_tab("/book")
    fill_in(tab, 6, 0)
    expect tab.is_visible("That date has passed.")
    fill_in(tab, 0, 3)
    tab.click("Book this batch")
    expect tab.is_visible("Enter from 1 to 10,000 wheels.")
    tab.type("Wheels", "6")
    tab.type("Note for the cellar", "a".repeat(501))
    tab.click("Book this batch")
    expect tab.is_visible("Keep this to 500 characters.")
    expect ann.send(Server.batches.list()).batches.is_empty()
  })
}

test "the most wheels that the form takes are booked in full" with test_tabs {
  play(() => {
    _ = open_cellar(Capacity { drying: 20_000, ripening: 20_000, week: List.filled(7, 20_000) })
    ann = new_farmer("ann")
    tab = ann.open_tab("/book")
    fill_in(tab, 10_000, 3)
    tab.click("Book this batch")
    expect ann.send(Server.batches.list()).batches.map(it => Int(it.stay.wheels)) == [10_000]
  })
}

test "the master books for a farmer who has phoned" with test_tabs {
  play(() => {
    ((master, _), ann, _) = (open_cellar(roomy), new_farmer("ann"), new_hand("hal"))
    tab = master.open_tab("/book")
    fill_in(tab, 6, 3)
    tab.click("Book this batch")
    expect tab.is_visible("Choose a farm.")
    expect tab.texts(css("[name=for_farm] option")) == ["Choose a farm", "ann"]
    tab.type("Farm", "ann")
    tab.click("Book this batch")
    expect ann.send(Server.batches.list()).batches[0].stay.wheels == 6
    expect ann.send(Server.booking.desk()).farms is none
  })
}
