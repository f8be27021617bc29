import calls { Edit }
import test_tabs { css }
import server/scenarios { wait }
import ../share/aging { Method, Recipe, Stage }
import ../share/limits { Capacity }
import ../share/stays { Wheels }
import ./helpers/samples {
  booked_in_march, canceling_of, open_cellar, open_six_days, play_with_batch, request, roomy, tick,
  tomme,
}
import ./helpers/screens { days_marked }
import ./helpers/users { new_farmer, new_hand }
import ./main { play }
import ./recipes { Entry }

with scenarios

test "a farmer sees their own batches, and where each has got to" with test_tabs {
  play(() => {
    ((_, entry), ann, bo) = (open_cellar(roomy), new_farmer("ann"), new_farmer("bo"))
    expect ann.open_tab("/").is_visible("You have no cheese in the cellar, and none on its way.")
    _ = bo.send(request(entry, 50, 2))
    for (wheels, day) in [(1, 6), (10, 1), (20, 4), (7, 5)] {
      _ = ann.send(request(entry, Wheels.of(wheels) else panic("a few"), day))
    }

    wait(96h)
    tab = ann.open_tab("/")
    expect tab.texts(css(".cards h2")) == ["Tomme #2", "Tomme #3", "Tomme #4", "Tomme #1"]
    expect tab.texts(css(".cards .phase")) == ["Ripening", "Drying", "Expected", "Expected"]
    expect tab.texts(css(".cards p")) == [
      "10 wheels · ready in 5 days",
      "20 wheels · ready in 8 days",
      "7 wheels · bring them today",
      "1 wheel · bring them tomorrow",
    ]
    expect tab.texts(css(".stats dd")) == ["8", "20", "10", "0"]

    tab.click("Tomme #2")
    expect tab.texts(css(".stay-dates dd")) == ["1 Mar 2027", "4 Mar 2027", "10 Mar 2027"]
    expect tab.count(css(`.stay-bar .tone-drying > [style*="100%"]`)) == 1
    expect tab.count(css(`.stay-bar .tone-ripening > [style*="16%"]`)) == 1
  })
}

// Dates that are spread out under the bar are read as marks on it, and its rooms are to scale.
test "a stay's dates are a list, so that none seems to mark a place on its bar" with test_tabs {
  play(() => {
    ((master, entry), ann) = (open_cellar(roomy), new_farmer("ann"))
    var long = copy tomme
    long.method.drying.days = 2
    long.method.ripening.days = 100
    _ = master.send(Server.recipes.update(entry.id, Edit.of(tomme, long)))
    id = ann.send(request(Entry { ..entry, recipe: long }, 10, 1))

    tab = ann.open_tab("/")
    tab.resize(each(390, 1_280), 800)
    for address in ["/batches", "/batches/{id}", "/book?recipe={entry.id}"] {
      tab.visit(address)
      if address.starts_with("/book") {
        tab.type("Wheels", "10")
        tab.type("Arrival", "2027-03-01")
      }

      expect tab.texts(css(".stay-dates dd")) == ["1 Mar 2027", "3 Mar 2027", "11 Jun 2027"]
      dates = tab.bounding_boxes(css(".stay-dates dd"))
      expect dates.all(it => it.x == dates[0].x) and dates[0].y < dates[1].y < dates[2].y
    }
  })
}

test "staff see every farm's batches, and another farmer can't tell that one exists"
    with test_tabs {
  play(() => {
    ((_, entry), ann, bo) = (open_cellar(roomy), new_farmer("ann"), new_farmer("bo"))
    anns = ann.send(request(entry, 10, 3))
    (bos, hal) = (bo.send(request(entry, 4, 1)), new_hand("hal"))
    hal.send(tick(bos, 1, :receive, wheels: 4))
    tab = hal.open_tab("/batches")
    expect tab.texts(css("tbody td")) == [
      "Tomme #1", "bo", "Drying", "4", "1 Mar 2027", "10 Mar 2027",
      "Tomme #1", "ann", "Expected", "10", "3 Mar 2027", "12 Mar 2027",
    ]

    expect bo.send(Server.batches.list()).batches.map(it => copy it.farm) == ["bo"]
    expect bo.open_tab("/batches/{each(anns, "none")}").is_visible("There's no such batch.")
  })
}

test "editing or retiring a recipe changes neither an accepted batch nor its shelves"
    with test_tabs {
  play(() => {
    ((master, entry), ann) = (open_cellar(Capacity { ..roomy, drying: 20 }), new_farmer("ann"))
    id = ann.send(request(entry, 10, 3))
    accepted = ann.send(Server.batches.list())
    expect not ann.send(Server.batches.detail(id)).is_recipe_changed
    drying = Stage { days: 1, turn_every: none, wash_every: none }
    quick = Recipe { ..tomme, name: "Quick", method: Method { ..tomme.method, drying, places: 1 } }
    _ = master.send(Server.recipes.update(entry.id, Edit.of(tomme, quick)))
    expect ann.send(request(Entry { ..entry, recipe: quick }, 1, 5)) fails e
      and e.message.contains("fits is Saturday 6 March")
    master.send(Server.recipes.set_offered(entry.id, false))

    expect ann.send(Server.batches.list()) == accepted
    tab = ann.open_tab("/batches/{id}")
    expect tab.is_visible("Tomme #1") and tab.is_visible("3 days in the drying room")
    expect tab.has_text(css("main"), "The recipe has been edited since.")
  })
}

test "a batch is titled by its recipe's name as accepted and its farm's count, on every screen"
    with test_tabs {
  play_with_batch((master, entry, ann, first) => {
    renamed = Recipe { ..entry.recipe, name: "Tomme grise" }
    _ = master.send(Server.recipes.update(entry.id, Edit.of(entry.recipe, renamed)))
    tab = ann.open_tab("/batches/{first}")
    expect tab.texts(css("h1")) == ["Tomme #1"] and not tab.screen().contains("edited since")

    grise = Entry { ..entry, recipe: renamed }
    ann.send(canceling_of(ann, ann.send(request(grise, 10, 4))))
    _ = ann.send(request(grise, 10, 5))
    tab.visit("/batches")
    expect tab.texts(css(".cards h2")) == ["Tomme #1", "Tomme grise #3"]
    expect tab.texts(css("tbody .row-link")) == ["Tomme grise #2"]

    office = master.open_tab("/work?date=2027-03-05")
    expect office.texts(css(".tone-drying .job a")) == ["Tomme #1", "Tomme grise #3"]
    office.visit("/calendar")
    expect office.texts(css(".lane-name"))
      == ["Tomme #1 ann · 10 wheels", "Tomme grise #3 ann · 10 wheels"]

    slower = Recipe { ..renamed, method: Method { ..renamed.method, turn_seconds: 40 } }
    _ = master.send(Server.recipes.update(entry.id, Edit.of(renamed, slower)))
    tab.visit("/batches/{first}")
    expect tab.has_text(css("main"), "The recipe has been edited since.")
    expect tab.is_visible("2 shelf places, 30 s to turn, 90 s to wash")
  })
}

test "a farmer's diary has the work that's planned, and what's been done" with test_tabs {
  play(() => {
    ((master, entry), ann) = (open_cellar(roomy), new_farmer("ann"))
    (id, other) = (ann.send(request(entry, 10, 1)), ann.send(request(entry, 10, 1)))
    wait(24h)
    master.send(tick(id, 2, :turn))
    master.send(tick(other, 1, :turn))

    tab = ann.open_tab("/batches/{id}")
    expect tab.texts(css(".diary-day.tone-drying")) == ["1", "2", "3"]
    expect tab.texts(css(".diary-day.tone-ripening")) == ["4", "5", "6", "7", "8", "9"]
    expect days_marked(tab, "Turn") == ["1", "3", "5", "7", "9"]
    expect days_marked(tab, "Turn: done") == ["2"]
    expect days_marked(tab, "Wash") == ["6", "9"]
    expect days_marked(tab, "Hand over") == ["10"]
  })
}

// A mark's own tooltip needs a pointer, since a mark can't take the focus.
test "the diary's legend names every mark that's in it" with test_tabs {
  play(() => {
    ((_, entry), ann) = (open_cellar(roomy), new_farmer("ann"))
    tab = ann.open_tab("/batches/{ann.send(request(entry, 10, 1))}")
    for chore in Chore.all {
      expect not days_marked(tab, chore.title).is_empty()
      expect tab.texts(css(".legend > span:has(svg)")).has(chore.title)
    }
  })
}

test "a batch is ready until staff mark it as collected" with test_tabs {
  play(() => {
    ((master, entry), ann) = (open_cellar(roomy), new_farmer("ann"))
    id = ann.send(request(entry, 10, 1))
    expect not master.send(Server.batches.detail(id)).may_hand_over
    wait(264h)
    expect ann.open_tab("/batches").is_visible("10 wheels · waiting to be collected")
    expect not ann.send(Server.batches.detail(id)).may_hand_over

    master.open_tab("/batches/{id}").click("Mark as collected")
    expect ann.open_tab("/batches").texts(css("tbody .phase")) == ["Collected"]
    expect not master.send(Server.batches.detail(id)).may_hand_over
  })
}

// ## The arrival day

test "a batch is expected on its arrival day until its work is ticked, and the farmer is told to bring it"
    with test_tabs {
  play(() => {
    ((_, entry), ann, hal) = (open_six_days(), new_farmer("ann"), new_hand("hal"))
    id = ann.send(request(entry, 10, 4))
    wait(72h)
    for (is_done, status, next, totals) in [
      (false, "Expected", "bring them today", "10 0 0 0"),
      (true, "Drying", "ready in 11 days", "0 10 0 0"),
      (false, "Expected", "bring them today", "10 0 0 0"),
    ] {
      hal.send(tick(id, 4, :receive, is_done: is_done))
      (farm, office) = (ann.open_tab("/batches"), hal.open_tab("/batches"))
      expect farm.texts(css(".cards .phase")) == [status]
      expect farm.texts(css(".cards p")) == ["10 wheels · {next}"]
      expect office.texts(css("tbody .phase")) == [status]
      for tab in [farm, office] {
        expect tab.texts(css(".stats dd")).join(" ") == totals
        tab.click("Tomme #1")
        expect tab.texts(css(".phase")) == [status]
        tab.close()
      }

      expect booked_in_march(hal, :drying)[3] == 20 and booked_in_march(hal, :labor)[3] == 5
    }

    wait(24h)
    farm = ann.open_tab("/batches")
    expect farm.texts(css(".cards .phase")) == ["Drying"]
    expect farm.texts(css(".cards p")) == ["10 wheels · ready in 10 days"]
  })
}

test "a batch with no drying days is expected too, until any of its work is ticked" {
  play(() => {
    (master, entry) = open_six_days()
    var recipe = copy entry.recipe
    recipe.method.drying.days = 0
    recipe.method.ripening.turn_every = 1
    _ = master.send(Server.recipes.update(entry.id, Edit.of(entry.recipe, recipe)))
    id = new_farmer("ann").send(request(Entry { ..entry, recipe }, 10, 4))
    wait(72h)
    expect master.send(Server.batches.detail(id)).batch.phase is :expected
    master.send(tick(id, 4, each(:receive, :turn)))
    expect master.send(Server.batches.detail(id)).batch.phase is :ripening
  })
}

test "a batch that's cut short on its arrival day stays so when its receiving is unticked" {
  play(() => {
    (master, entry) = open_six_days()
    id = new_farmer("ann").send(request(entry, 10, 4))
    wait(72h)
    master.send(tick(id, 4, :receive))
    master.send(canceling_of(master, id))
    master.send(tick(id, 4, :receive, is_done: false))
    expect master.send(Server.batches.detail(id)).batch.phase is :cut_short
  })
}
