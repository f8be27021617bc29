import test_tabs { BrowserTab, css }
import server/scenarios
import ../share/aging { Stage }
import ./helpers/samples { needs_a_letter, open_cellar, request, roomy, tomme, washing_days }
import ./helpers/screens { errors_beside }
import ./helpers/users { new_farmer, new_hand, signed_in }
import ./main { play }

with scenarios

fn type_reblochon(tab: BrowserTab) {
  tab.type("Name", "Reblochon")
  tab.type("Days of drying", "7")
  tab.type("Turn every … days of drying", "1")
  tab.type("Days of ripening", "21")
  tab.type("Turn every … days of ripening", "2")
  tab.type("Wash every … days of ripening", "4")
  tab.type("Seconds to wash", "45")
}

test "the master writes a recipe, and a farmer reads it" with test_tabs {
  play(() => {
    office = signed_in("admin").open_tab("/recipes")
    expect office.is_visible("There are no recipes yet.")
    office.click("New recipe")
    type_reblochon(office)
    office.click("Save recipe")

    farm = new_farmer("ann").open_tab("/recipes")
    expect farm.is_visible("Reblochon") and farm.is_visible("28 days")
    expect farm.texts(css(".method dt"))
      == ["7 days in the drying room", "21 days in the ripening room", "Each wheel"]
    expect farm.texts(css(".method dd")) == [
      "Turned daily",
      "Around closed days, care can come up to 1 day early, and the wheels can leave up to 1 day late",
      "Turned every 2 days, washed every 4 days",
      "Around closed days, care can come up to 1 day early, and the wheels can leave up to 1 day late",
      "1 shelf place, 20 s to turn, 45 s to wash",
    ]
    expect not farm.is_visible("Edit Reblochon") and not farm.is_visible("New recipe")
  })
}

test "a recipe needs a day in some room, and a name of its own" with test_tabs {
  play(() => {
    master = signed_in("admin")
    _ = master.send(Server.recipes.add(tomme))
    tab = master.open_tab("/recipes/new")
    tab.type("Name", "TOMME")
    tab.type("Days of drying", "0")
    tab.type("Days of ripening", "0")
    tab.click("Save recipe")
    expect tab.has_text(css("form"), "A recipe needs at least one day in one of the rooms.")
    tab.type("Days of ripening", "5")
    tab.click("Save recipe")
    expect tab.has_text(css("form"), "There's already a recipe with that name.")
  })
}

test "an edit can keep a recipe's name, and can't take another's, even a retired one's" {
  play(() => {
    (master, brie) = (signed_in("admin"), Recipe { ..tomme, name: "Brie" })
    (tomme_id, brie_id) =
      (master.send(Server.recipes.add(tomme)), master.send(Server.recipes.add(brie)))
    master.send(Server.recipes.set_offered(tomme_id, each(true, false)))
    for taken in [tomme, Recipe { ..brie, name: " TOMME " }] {
      expect master.send(Server.recipes.update(brie_id, Edit.of(brie, taken))) fails e
        and e.message == "There's already a recipe with that name."
    }

    _ = master.send(Server.recipes.update(brie_id, Edit.of(brie, Recipe { ..brie, name: "BRIE" })))
    expect master.send(Server.recipes.list()).map(it => Text(it.recipe.name)) == ["BRIE", "Tomme"]
  })
}

test "spaces and unseen characters don't make a recipe's name its own, but an accent does" {
  play(() => {
    master = signed_in("admin")
    _ = master.send(Server.recipes.add(Recipe { ..tomme, name: "Tomme de Savoie" }))
    id = master.send(Server.recipes.add(tomme))
    twin = Recipe { ..tomme, name: each("Tomme  de Savoie", "Tom\u{200b}me de Savoie") }
    taken = "There's already a recipe with that name."
    expect master.send(Server.recipes.add(twin)) fails e and e.message == taken
    expect master.send(Server.recipes.update(id, Edit.of(tomme, twin))) fails e
      and e.message == taken
    _ = master.send(Server.recipes.add(Recipe { ..tomme, name: "Tômme de Savoie" }))
  })
}

test "an edit doesn't overwrite one that was saved meanwhile" with test_tabs {
  play(() => {
    master = signed_in("admin")
    editor = "/recipes/{master.send(Server.recipes.add(tomme))}/edit"
    (desk, phone) = (master.open_tab(editor), master.open_tab(editor, browser: "phone"))
    desk.type("Days of drying", "4")
    phone.type("Days of drying", "5")
    desk.click("Save recipe")
    phone.click("Save recipe")
    expect phone.has_text(css("form"), "while you were editing")
    expect master.send(Server.recipes.list())[0].recipe.method.drying.days == 4
  })
}

test "a retired recipe is hidden from farmers until it's offered again" with test_tabs {
  play(() => {
    (master, ann) = (signed_in("admin"), new_farmer("ann"))
    _ = master.send(Server.recipes.add(tomme))
    tab = master.open_tab("/recipes")
    tab.click("Retire Tomme")
    expect tab.is_visible("Retired") and ann.send(Server.recipes.list()).is_empty()
    tab.click("Offer Tomme")
    expect ann.send(Server.recipes.list()).size == 1
  })
}

test "a retired recipe stays retired when it's edited, and only the master sees it" {
  play(() => {
    master = signed_in("admin")
    id = master.send(Server.recipes.add(tomme))
    master.send(Server.recipes.set_offered(id, false))
    _ = master.send(Server.recipes.update(id, Edit.of(tomme, Recipe { ..tomme, name: "Brie" })))
    expect master.send(Server.recipes.list()).map(it => it.is_offered) == [false]
    expect new_hand("hal").send(Server.recipes.list()).is_empty()
  })
}

test "neither a farmer nor a hand can write recipes" {
  play(() => {
    id = signed_in("admin").send(Server.recipes.add(tomme))
    brie = Recipe { ..tomme, name: "Brie" }
    for client in [new_farmer("ann"), new_hand("hal")] {
      expect client.send(Server.recipes.add(brie)) fails e and e.kind is :forbidden
      expect client.send(Server.recipes.update(id, Edit.of(tomme, brie))) fails e
        and e.kind is :forbidden
      expect client.send(Server.recipes.set_offered(id, false)) fails e and e.kind is :forbidden
    }
  })
}

// ## Care that would never come due

test "washing that wouldn't come due is refused beside its field, in a new recipe or an edit"
    with test_tabs {
  play(() => {
    (master, washing) = (open_cellar(roomy).0, "Wash every … days of ripening")
    tab = master.open_tab("/recipes/new")
    tab.type("Name", "Brique")
    tab.type("Days of drying", "5")
    tab.type("Turn every … days of drying", "1")
    tab.type("Days of ripening", "6")
    tab.type("Turn every … days of ripening", "1")
    tab.type(washing, "7")
    tab.click("Save recipe")
    expect errors_beside(tab, washing)
      == ["This would never come due in 6 days in the ripening room."]
    expect master.send(Server.recipes.list()).size == 1

    tab.type(washing, "6")
    tab.click("Save recipe")
    _ = new_farmer("ann").send(request(master.send(Server.recipes.list())[0], 10, 1))
    expect washing_days(master) == [11]

    tab.click("Edit Brique")
    tab.type("Days of ripening", "5")
    tab.click("Save recipe")
    expect errors_beside(tab, washing)
      == ["This would never come due in 5 days in the ripening room."]
    tab.type("Days of ripening", "6")
    tab.type("Days of drying", "0")
    tab.click("Save recipe")
    expect master.send(Server.recipes.list())[0].recipe.method.drying
      == Stage { days: 0, turn_every: 1, wash_every: none, leeway: 1 }
  })
}

test "each of a recipe's four intervals is held to its own room's days" with test_tabs {
  play(() => {
    tab = signed_in("admin").open_tab("/recipes/new")
    tab.type("Name", "Brique")
    tab.type("Days of drying", "1")
    tab.type("Days of ripening", "9")
    (room, too_long, stay) = each(("drying", "2", "1 day"), ("ripening", "10", "9 days"))
    label = "{each("Turn", "Wash")} every … days of {room}"
    tab.type(label, too_long)
    tab.click("Save recipe")
    expect errors_beside(tab, label) == ["This would never come due in {stay} in the {room} room."]
  })
}

// ## Leeway

test "a room's leeway starts at 1, and is refused beside its field unless it's from 0 to 14"
    with test_tabs {
  play(() => {
    master = signed_in("admin")
    tab = master.open_tab("/recipes/new")
    type_reblochon(tab)
    for room in ["drying", "ripening"] {
      label = "Leeway in days of {room}"
      expect tab.value(label) == "1"
      for refused in ["15", "-1"] {
        tab.type(label, refused)
        tab.click("Save recipe")
        expect errors_beside(tab, label) == ["Enter from 0 to 14 days."]
      }

      tab.type(label, if room == "drying" { "0" } else { "14" })
    }

    tab.click("Save recipe")
    expect tab.texts(css(".leeway")) == [
      "No leeway around closed days",
      "Around closed days, care can come up to 14 days early, and the wheels can leave up to 14 days late",
    ]
  })
}

test "a new or renamed recipe needs a letter or a digit, and says so beside the field"
    with test_tabs {
  name = each("\u{ad}", "\u{200e}", "\u{ad} \u{200b}", "--")
  play(() => {
    (master, entry) = open_cellar(roomy)
    for address in ["/recipes/new", "/recipes/{entry.id}/edit"] {
      tab = master.open_tab(address)
      type_reblochon(tab)
      tab.type("Name", name)
      tab.click("Save recipe")
      expect tab.texts(css("form > div:first-of-type .field-error")) == [needs_a_letter]
    }

    expect master.send(Server.recipes.list()) == [entry]
  })
}

test "one letter or digit is enough for a recipe, in any alphabet" {
  recipe = Recipe { ..tomme, name: each("Ö", "7", "Ферма") }
  play(() => {
    master = signed_in("admin")
    id = master.send(Server.recipes.add(recipe))
    _ = master.send(Server.recipes.update(id, Edit.of(recipe, tomme)))
    expect master.send(Server.recipes.update(id, Edit.of(tomme, recipe))) == recipe
  })
}
