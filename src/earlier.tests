// Data that today's checks would refuse, as earlier releases saved it in a scene, on 25 February.
import calls { Edit }
import test_tabs { css }
import server/scenarios { TestClient, wait }
import ../share/aging { Recipe }
import ../share/limits { Capacity }
import ./account
import ./batches
import ./cellar
import ./helpers/samples {
  booked_in_march, canceling_of, cannot_close, jobs_of, march, recount, request, set_capacity,
  six_days, tomme, washing_days, with_leeway,
}
import ./helpers/screens { errors_beside }
import ./helpers/users { accept, id_of, invite, renaming, signed_in }
import ./main { play_on }
import ./recipes { Entry }

with scenarios

// A store is two files, and its log may be in either. Each of these stores has left the other one
// blank, so they share a copy of that.
const blank: [u8] = embed "earlier_data/blank"
const twins_log: [u8] = embed "earlier_data/twins.1"
const sundays_log: [u8] = embed "earlier_data/sundays.1"
const unseen_log: [u8] = embed "earlier_data/unseen.0"

table Store    | file_0: [u8] | file_1: [u8] {
  twins        | blank        | twins_log
  sundays      | blank        | sundays_log
  unseen_names | unseen_log   | blank
}

// `scene` is given the master.
fn play_on_earlier(store: Store, scene: fn(TestClient)) {
  files: [(Str, [u8])] = [("data/state.0", store.file_0), ("data/state.1", store.file_1)]
  play_on(files, () => scene(signed_in("admin")))
}

fn entry_named(reader: TestClient, name: Str) -> Entry {
  entries = reader.send(Server.recipes.list())
  copy (entries.first_where(it => it.recipe.name == name) else panic("not listed"))
}

// The id of the farm's first batch.
fn batch_of(master: TestClient, farm: Str) -> Text {
  listed = master.send(Server.batches.list()).batches
  copy (listed.first_where(it => it.farm == farm) else panic("not listed")).id
}

// ## From before names and intervals were checked
// The server of commit 0da1f8c saved this. Its cellar is roomy, and has:
// - the farms ann@ and amy@, both named "ann", and ada@, who is invited as "Ann"
// - the tomme, and a twin of it with a zero-width space in its name
// - "Brique", with 5 days of drying and 6 of ripening, turned daily and washed every 7 days in both
// - ten wheels of that from ann@, which arrive on 1 March

test "farms that have one name can both sign in and book, and either can be renamed" {
  play_on_earlier(:twins, master => {
    for farm in [signed_in("ann"), signed_in("amy")] {
      expect farm.send(Server.account.me()).name == "ann"
      _ = farm.send(request(entry_named(farm, "Brique"), 10, 2))
    }

    id = id_of(master, each("ann", "amy"))
    expect master.send(renaming(id, "ann", "ann")).name == "ann"
    expect master.send(renaming(id, "ann", "ANN")) fails e
      and e.message == "There's already an account with that name."
    expect master.send(renaming(id, "ann", "Bo")).name == "Bo"
  })
}

test "an invitee who has another's name can be sent a new link" {
  play_on_earlier(:twins, master => {
    accept(invite(master, "ada", full_name: "ann"))
    expect signed_in("ada").send(Server.account.me()).name == "Ann"
  })
}

test "recipes whose names read alike can still be edited" {
  play_on_earlier(:twins, master => {
    entry = entry_named(master, each("Tomme", "Tom\u{200b}me"))
    edited = Recipe { ..entry.recipe, description: "A brown rind." }
    expect master.send(Server.recipes.update(entry.id, Edit.of(entry.recipe, edited))) == edited
  })
}

test "a recipe whose washing never comes due isn't described as washed, and nor is its batch"
    with test_tabs {
  play_on_earlier(:twins, master => {
    (ann, id) = (signed_in("ann"), entry_named(master, "Brique").id)
    room: List<Text> = ["Turned daily", "No leeway around closed days"]
    described = room + room + ["2 shelf places, 30 s to turn"]
    expect ann.open_tab("/recipes").texts(css(".card:first-child .method dd")) == described
    expect ann.open_tab("/book?recipe={id}").texts(css(".method dd")) == described

    tab = ann.open_tab("/batches")
    tab.click("Brique #1")
    expect tab.texts(css(".method dd")) == described
    expect tab.texts(css(".stay-dates dd")) == ["1 Mar 2027", "6 Mar 2027", "12 Mar 2027"]
    expect washing_days(master).is_empty()
  })
}

test "such a recipe can be retired and offered again, but not edited until it's put right"
    with test_tabs {
  play_on_earlier(:twins, master => {
    accepted = master.send(Server.batches.list())
    tab = master.open_tab("/recipes")
    tab.click("Retire Brique")
    tab.click("Offer Brique")
    tab.click("Edit Brique")
    tab.type("Description", "An orange rind.")
    for (room, days) in [("drying", 5), ("ripening", 6)] {
      tab.click("Save recipe")
      expect errors_beside(tab, "Wash every … days of {room}")
        == ["This would never come due in {days} days in the {room} room."]
      tab.type("Wash every … days of {room}", "{days}")
    }

    tab.click("Save recipe")
    expect entry_named(signed_in("amy"), "Brique").recipe.description == "An orange rind."
    expect master.send(Server.batches.list()) == accepted and washing_days(master).is_empty()
  })
}

// ## From before closed days were planned for
// The server of commit 2bc62d9 saved this. Its cellar is roomy, but has no minutes on Sundays, and
// has:
// - ten tommes from ann@, which arrive on 4 March, and are moved on Sunday the 7th
// - ten wheels from bo@ that need no care, which arrive on Sunday the 21st and leave on the 28th

const earlier_jobs = "receive 4, turn 4 5 6 8 10 12, move 7, wash 9 12, hand_over 13"

test "an earlier batch keeps its jobs and its shelves, even on a closed day" with test_tabs {
  play_on_earlier(:sundays, master => {
    (anns, bos) = (batch_of(master, "ann"), batch_of(master, "bo"))
    expect jobs_of(master, anns) == earlier_jobs
    expect jobs_of(master, bos) == "receive 21, move 24, hand_over 28"
    expect booked_in_march(master, :ripening) == [0, 0, 0, 0, 0, 0, 20, 20, 20, 20, 20, 20, 0, 0, 0]
    tab = master.open_tab("/work?date=2027-03-07")
    expect tab.is_visible("Closed") and tab.is_visible("Move 10 wheels into the ripening room")
  })
}

test "an earlier batch keeps those days when its wheels are changed" {
  play_on_earlier(:sundays, master => {
    anns = batch_of(master, "ann")
    signed_in("ann").send(recount(anns, 10, 12))
    expect jobs_of(master, anns) == earlier_jobs
    expect booked_in_march(master, :ripening) == [0, 0, 0, 0, 0, 0, 24, 24, 24, 24, 24, 24, 0, 0, 0]
    expect booked_in_march(master, :labor)[11] == 24
  })
}

test "such a job doesn't block a change that leaves its day closed, but does one that closes it again" {
  play_on_earlier(:sundays, master => {
    set_capacity(master, Capacity { ..six_days, week: [500, 600, 600, 600, 600, 600, 0] })
    master.send(Server.cellar.set_special_days(march(7), none, 0, "A wedding"))
    master.send(Server.cellar.set_special_days(march(7), none, 60, ""))
    expect master.send(Server.cellar.set_special_days(march(7), none, 0, "")) fails e
      and e.message == cannot_close("Sunday 7")
  })
}

test "an earlier recipe has no leeway, and giving it some leaves its batch as it was" {
  play_on_earlier(:sundays, master => {
    anns = batch_of(master, "ann")
    (ann, entry) = (signed_in("ann"), entry_named(master, "Tomme"))
    expect entry.recipe == tomme and tomme.method.drying.leeway + tomme.method.ripening.leeway == 0
    expect ann.send(request(entry, 10, 4)) fails e
      and e.message
        == "This batch wasn't booked. The cellar is closed on Sunday 7 March 2027. No later date that's open for booking fits this many wheels."

    expect jobs_of(master, ann.send(request(with_leeway(master, entry, 1, 1), 10, 4)))
      == "receive 4, turn 4 5 6 9 11 13, move 8, wash 10 13, hand_over 15"
    expect jobs_of(master, anns) == earlier_jobs
  })
}

test "an earlier batch that's canceled on the Sunday of its move keeps that job, and its shelves" {
  play_on_earlier(:sundays, master => {
    anns = batch_of(master, "ann")
    wait(24h * 6)
    master.send(canceling_of(master, anns))
    expect jobs_of(master, anns) == "receive 4, turn 4 5 6, move 7, hand_over 8"
    expect booked_in_march(master, :ripening)[..9] == [0, 0, 0, 0, 0, 0, 20, 0, 0]
  })
}

test "one that's canceled on the Sunday that it was to arrive never comes" {
  play_on_earlier(:sundays, _ => {
    wait(24h * 20)
    master = signed_in("admin")
    bos = batch_of(master, "bo")
    master.send(canceling_of(master, bos))
    expect jobs_of(master, bos) == ""
    expect master.send(Server.batches.detail(bos)).batch.phase is :canceled
  })
}

test "a cancellation's handover doesn't wait beyond the planned one, even if that's on a Sunday" {
  play_on_earlier(:sundays, _ => {
    wait(24h * 26)
    master = signed_in("admin")
    bos = batch_of(master, "bo")
    master.send(Server.cellar.set_special_days(march(27), none, 0, ""))
    master.send(canceling_of(master, bos))
    expect jobs_of(master, bos) == "receive 21, move 24, hand_over 28"
  })
}

// ## From before a name needed a letter or a digit
// The server of commit 26aa986 saved this. Its cellar is roomy, and has:
// - the farm ann@, whose name is a soft hyphen, and bo@, who is invited as "--"
// - the tomme, and a copy of it whose name is a soft hyphen

test "a farm whose name shows as nothing can still sign in, book and be renamed" {
  play_on_earlier(:unseen_names, master => {
    (ann, id) = (signed_in("ann"), id_of(master, "ann"))
    _ = ann.send(request(entry_named(ann, "Tomme"), 10, 4))
    expect master.send(renaming(id, "\u{ad}", "\u{ad}")).name == "\u{ad}"
    _ = master.send(renaming(id, "\u{ad}", "Ann"))
    expect master.send(Server.batches.list()).batches[0].farm == "Ann"
  })
}

test "an invitee whose name has no letter can be sent a new link" {
  play_on_earlier(:unseen_names, master => {
    accept(invite(master, "bo", full_name: "--"))
    expect signed_in("bo").send(Server.account.me()).name == "--"
  })
}

test "a recipe whose name shows as nothing can still be booked, edited and retired" with test_tabs {
  play_on_earlier(:unseen_names, master => {
    entry = entry_named(master, "\u{ad}")
    _ = signed_in("ann").send(request(entry, 10, 4))
    tab = master.open_tab("/recipes/{entry.id}/edit")
    tab.type("Days of drying", "4")
    tab.click("Save recipe")
    master.send(Server.recipes.set_offered(entry.id, false))
    saved = entry_named(master, "\u{ad}")
    expect saved.recipe.method.drying.days == 4 and not saved.is_offered
  })
}
