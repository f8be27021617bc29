import calls { Seen }
import tasks
import test_tabs { css, open_tab }
import server/scenarios { checkpoint, start, wait }
import ./batches
import ./booking
import ./helpers/samples {
  march, needs_a_letter, open_cellar, play_with_batch, request_for, roomy, tick,
}
import ./helpers/users {
  accept, id_of, invite, is_accepted, mailed_code, new_hand, new_user, renaming, signed_in,
}
import ./main { play }
import ./people
import ./work

test "the master invites a hand, makes them a master, and disables them" with scenarios, test_tabs {
  play(() => {
    (office, since) = (signed_in("admin").open_tab("/people"), checkpoint())
    office.click("Invite someone")
    office.type("Name of the farm or person", "ann")
    office.type("Email", "ann@example.com")
    office.type("Role", "Cellar hand")
    office.click("Send invitation")
    accept(mailed_code("ann", since))

    ann = signed_in("ann")
    expect ann.send(Server.account.me()).role is :hand
    office.click("Manage ann@example.com")
    office.click("Make cellar master")
    expect ann.send(Server.people.list()).size == 2
    office.click("Manage ann@example.com")
    office.click("Disable account")
    expect ann.send(Server.people.list()) fails e and e.kind is :signed_out
  })
}

test "a hand can't list, invite, promote or disable anyone" with scenarios {
  play(() => {
    (ann, (_, bo_id)) = (new_hand("ann"), new_user("bo"))
    inviting = Server.people.invite("cy", "cy@example.com", :farmer)
    expect ann.send(Server.people.list()) fails e and e.kind is :forbidden
    expect ann.send(inviting) fails e and e.kind is :forbidden
    expect ann.send(Server.people.set_role(bo_id, :hand)) fails e and e.kind is :forbidden
    expect ann.send(Server.people.set_disabled(bo_id, true)) fails e and e.kind is :forbidden
  })
}

test "a master can disable another, even the first, but not themselves" with scenarios {
  play(() => {
    ((ann, ann_id), first) = (new_user("ann", :master), signed_in("admin"))
    ann.send(Server.people.set_disabled(id_of(ann, "admin"), true))
    expect first.send(Server.people.list()) fails e and e.kind is :signed_out
    expect ann.send(Server.people.set_disabled(ann_id, true)) fails e and e.kind is :forbidden
  })
}

test "a farm that the master has booked for keeps its name, though it never signed in"
    with scenarios {
  play(() => {
    (master, entry) = open_cellar(roomy)
    for name in ["ann", "bo"] {
      master.send(Server.people.invite(name, "{name}@example.com", :farmer))
    }

    (ann_id, bo_id) = (id_of(master, "ann"), id_of(master, "bo"))
    _ = master.send(Server.booking.book(Seen.of(entry), 1, march(3), "", ann_id))
    expect master.send(Server.people.withdraw(ann_id)) fails e and e.message.contains("has batches")
    expect master.send(Server.batches.list()).batches[0].farm == "ann"
    master.send(Server.people.withdraw(bo_id))
    expect master.send(renaming(bo_id, "bo", "cy")) fails e and e.kind is :not_found
  })
}

test "the master corrects a farm's name, and the farmer can't" with scenarios, test_tabs {
  play(() => {
    ((ann, ann_id), office) = (new_user("ann"), signed_in("admin").open_tab("/people"))
    expect ann.send(renaming(ann_id, "ann", "bo")) fails e and e.kind is :forbidden
    office.click("Manage ann@example.com")
    office.click("Rename")
    office.type("New name", "Ferme des Aravis")
    office.click("Save")
    expect ann.send(Server.account.me()).name == "Ferme des Aravis"
  })
}

test "a renamed hand keeps the credit for a tick, even once they're disabled"
    with scenarios, test_tabs {
  play_with_batch((master, _, _, id) => {
    (hal, hal_id) = new_user("hal", :hand)
    wait(72h)
    hal.send(tick(id, 4, :receive))
    _ = master.send(renaming(hal_id, "hal", "Henri"))
    master.send(Server.people.set_disabled(hal_id, true))
    expect master.open_tab("/work").is_visible("Tomme #1 · ann · done by Henri")
  })
}

test "a master can only rename their own account, and can't change its role"
    with scenarios, test_tabs {
  play(() => {
    master = signed_in("admin")
    office = master.open_tab("/people")
    office.click("Manage admin@example.com")
    expect office.texts(css("[role=menuitem]")) == ["Rename"]
    expect master.send(Server.people.set_role(id_of(master, "admin"), each(:farmer, :hand))) fails e
      and e.kind is :forbidden
    expect master.send(Server.account.me()).role is :master
  })
}

// ## Inviting an address again

test "an invitation's link works for a week, and a new one can be sent after that"
    with scenarios, test_tabs {
  play(() => {
    master = signed_in("admin")
    (bos, cys) = (invite(master, "bo"), invite(master, "cy"))
    wait(24h * 6)
    expect is_accepted(bos)
    wait(24h * 2)
    expect not is_accepted(cys)
    expect master.open_tab("/people").texts(css("li:has(.badge.warning) small"))
      == ["Farmer · cy@example.com"]
    expect is_accepted(invite(master, "cy"))
  })
}

test "an address can't be invited again as someone else, and its first link still works"
    with scenarios {
  play(() => {
    (master, entry) = open_cellar(roomy)
    code = invite(master, "lac", full_name: "Ferme du Lac")
    _ = master.send(request_for(id_of(master, "lac"), entry, 10, 1))

    since = checkpoint()
    for inviting in [
      Server.people.invite("Paul", "lac@example.com", :hand),
      Server.people.invite("Paul", "lac@example.com", :farmer),
      Server.people.invite("Ferme du Lac", "lac@example.com", :hand),
    ] {
      expect master.send(inviting) fails e
        and e.message == "That address already belongs to Ferme du Lac, who is a farmer."
    }

    wait(1m)
    expect since.outgoing_calls("MAIL").is_empty()
    expect master.send(Server.work.list(none)).jobs.map(it => copy it.farm)
      == ["Ferme du Lac", "Ferme du Lac"]
    accept(code)
    expect signed_in("lac").send(Server.account.me()).role is :farmer
  })
}

test "inviting an address again as the same farm only sends a new link" with scenarios {
  play(() => {
    master = signed_in("admin")
    _ = invite(master, "lac", full_name: "Ferme du Lac")
    accept(invite(master, "lac", full_name: each("ferme du lac", "Ferme\u{a0} du L\u{200b}ac")))
    expect signed_in("lac").send(Server.account.me()).role is :farmer
    listed = master.send(Server.people.list()).filter(it => it.email == "lac@example.com")
    expect listed.map(it => Text(it.name)) == ["Ferme du Lac"]
  })
}

test "the form says whose an address is, however it's capitalized and whatever its account's state"
    with scenarios, test_tabs {
  play(() => {
    master = signed_in("admin")
    code = invite(master, "lac", full_name: "Ferme du Lac")
    (has_accepted, is_disabled, name) =
      each((false, false, "Paul"), (true, false, "Ferme du Lac"), (false, true, "Ferme du Lac"))
    if has_accepted { accept(code) }

    if is_disabled {
      master.send(Server.people.set_disabled(id_of(master, "lac"), true))
    }

    office = master.open_tab("/people")
    office.click("Invite someone")
    office.type("Name of the farm or person", name)
    office.type("Email", "LAC@Example.com")
    office.click("Send invitation")
    expect office.texts(css("div:has(> label > [name=email]) .field-error"))
      == ["That address already belongs to Ferme du Lac, who is a farmer."]
  })
}

// ## Names that read alike

const name_is_taken = "There's already an account with that name."

test "no invitation or rename takes a name that reads like another's, even a disabled account's"
    with scenarios {
  play(() => {
    master = signed_in("admin")
    ((_, lac_id), (_, hal_id)) =
      (new_user("lac", full_name: "Ferme du Lac"), new_user("hal", :hand))
    master.send(Server.people.set_disabled(lac_id, true))

    (before, since) = (master.send(Server.people.list()), checkpoint())
    twins: List<UserName> = [" FERME  DU LAC ", "Ferme\u{a0}du\u{a0}Lac", "F\u{200b}erme du Lac"]
    for twin in twins {
      expect master.send(Server.people.invite(twin, "bo@example.com", :farmer)) fails e
        and e.message == name_is_taken
    }

    expect master.send(renaming(hal_id, "hal", "ferme du lac")) fails e
      and e.message == name_is_taken
    wait(1m)
    expect master.send(Server.people.list()) == before and since.outgoing_calls("MAIL").is_empty()

    master.send(Server.people.invite("Fermé du Lac", "bo@example.com", :farmer))
    expect master.send(renaming(lac_id, "Ferme du Lac", "FERME DU LAC")).name == "FERME DU LAC"
  })
}

test "the forms for inviting and for renaming both say that a name is taken"
    with scenarios, test_tabs {
  play(() => {
    master = signed_in("admin")
    _ = invite(master, "lac", full_name: "Ferme du Lac")
    office = master.open_tab("/people")
    office.click("Invite someone")
    office.type("Name of the farm or person", "cellar master")
    office.type("Email", "bo@example.com")
    office.click("Send invitation")
    expect office.texts(css("div:has(> label > [name=name]) .field-error")) == [name_is_taken]

    office.click("Cancel")
    office.click("Manage admin@example.com")
    office.click("Rename")
    office.type("New name", "ferme du lac")
    office.click("Save")
    expect office.texts(css("form .form-error")) == [name_is_taken]
  })
}

test "of two masters who invite one name at once, just one succeeds, until that's withdrawn"
    with scenarios {
  play(() => {
    (masters, addressees) = ([signed_in("admin"), new_user("max", :master).0], ["ann", "bo"])
    invitations =
      addressees.map(it => Server.people.invite("Les Aravis", "{it}@example.com", :farmer))
    simulate(only: [], () => {
      since = checkpoint()
      replies = tasks.map_index(2, i => masters[i].post_call(invitations[i]))
      (winner, loser) = if replies[0].status() == 200 { (0, 1) } else { (1, 0) }
      expect replies[winner].status() == 200 and replies[loser].contains(name_is_taken)
      wait(1m)
      expect since.outgoing_calls("MAIL").size == 1

      masters[loser].send(Server.people.withdraw(id_of(masters[loser], addressees[winner])))
      masters[loser].send(invitations[loser])
    })
  })
}

test "a new ADMIN_EMAIL adds a master, though another has the name that they're given"
    with scenarios {
  play(() => {
    start(["ADMIN_EMAIL=max@example.com"])
    everyone = signed_in("max").send(Server.people.list())
    expect everyone.size == 2
      and everyone.all(it => it.name == "Cellar master" and it.role is :master)
  })
}

// ## Names that show as nothing

test "an invitation and a rename need a letter or a digit, and say so beside the field"
    with scenarios, test_tabs {
  name = each("\u{ad}", "\u{200e}", "\u{ad} \u{200b}", "--")
  play(() => {
    master = signed_in("admin")
    (before, since, office) =
      (master.send(Server.people.list()), checkpoint(), master.open_tab("/people"))
    office.click("Invite someone")
    office.type("Name of the farm or person", name)
    office.type("Email", "bo@example.com")
    office.click("Send invitation")
    expect office.texts(css("div:has(> label > [name=name]) .field-error")) == [needs_a_letter]

    office.click("Cancel")
    office.click("Manage admin@example.com")
    office.click("Rename")
    office.type("New name", name)
    office.click("Save")
    expect office.texts(css("label + .field-error")) == [needs_a_letter]
    wait(1m)
    expect master.send(Server.people.list()) == before and since.outgoing_calls("MAIL").is_empty()
  })
}

test "one letter or digit is enough for an account, in any alphabet" with scenarios {
  name = each<UserName>("Ö", "7", "Ферма")
  play(() => {
    (master, (bo, id)) = (signed_in("admin"), new_user("bo", full_name: name))
    expect bo.send(Server.account.me()).name == name
    _ = master.send(renaming(id, name, "Bo"))
    expect master.send(renaming(id, "Bo", name)).name == name
  })
}
