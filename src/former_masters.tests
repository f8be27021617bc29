// A master can invite a spare address of their own, so staff invitations mustn't outlast them.
import tasks
import test_tabs { css }
import server/scenarios { TestClient, anonymous, checkpoint, kill, set_peer, start, wait }
import ./account
import ./helpers/users { id_of, invite, is_accepted, new_hand, new_user, signed_in }
import ./main { play }
import ./people
import ./reset
import ./roles { Role }

with scenarios

fn disabled_names(master: TestClient) -> List<Text> {
  master.send(Server.people.list()).filter(it => it.is_disabled).map(it => Text(it.name))
}

// `scene` is given the first master, Marc's id, and the codes of Spare, Hal, Ida and the farmer Cy.
fn play_with_invitations(scene: fn(TestClient, Text, Map<Text, Text>)) {
  play(() => {
    (master, (marc, marc_id)) = (signed_in("admin"), new_user("marc", :master))
    var codes = Map<Text, Text>()
    codes["spare"] = invite(marc, "spare", :master)
    codes["hal"] = invite(marc, "hal", :hand)
    codes["cy"] = invite(marc, "cy", :farmer)
    codes["ida"] = invite(master, "ida", :hand)
    scene(master, marc_id, codes)
  })
}

test "when a master is disabled or demoted, so is every invitation to the staff" with test_tabs {
  choice = each("Disable account", "Make cellar hand", "Make farmer")
  play_with_invitations((master, _, codes) => {
    (jo, office) = (new_hand("jo"), master.open_tab("/people"))
    office.click("Manage marc@example.com")
    office.click(choice)
    expect office.texts(css("li:has(.badge.warning):has(.badge.danger) small")) == [
      "Cellar master · spare@example.com",
      "Cellar hand · hal@example.com",
      "Cellar hand · ida@example.com",
    ]
    office.close()

    for _ in 0..2 {
      wait(15m)  // A new link isn't sent within ten minutes of the last.
      since = checkpoint()
      for name in ["spare", "hal", "ida"] {
        expect not is_accepted(codes[name])
        anonymous().send(Server.reset.send_link("{name}@example.com"))
      }

      wait(1m)
      expect since.outgoing_calls("MAIL").is_empty()
      kill()
      start([])
    }

    expect is_accepted(codes["cy"]) and signed_in("cy").send(Server.account.me()).role is :farmer
    expect jo.send(Server.account.me()).role is :hand
  })
}

test "they stay disabled when that master is enabled, and each can be enabled and invited again" {
  play_with_invitations((master, marc_id, codes) => {
    for is_disabled in [true, false] {
      master.send(Server.people.set_disabled(marc_id, is_disabled))
    }

    expect disabled_names(master) == ["spare", "hal", "ida"]
    master.send(Server.people.set_disabled(id_of(master, "ida"), false))
    expect not is_accepted(codes["ida"])
    expect is_accepted(invite(master, "ida", :hand))
    expect signed_in("ida").send(Server.account.me()).role is :hand
  })
}

test "disabling a hand, a farmer, or a master who is still only invited disables nobody else" {
  play_with_invitations((master, marc_id, codes) => {
    for id in [new_user("jo", :hand).1, new_user("ann").1, id_of(master, "spare")] {
      master.send(Server.people.set_disabled(id, true))
    }

    master.send(Server.people.set_role(marc_id, :master))
    expect disabled_names(master) == ["spare", "jo", "ann"]
    expect is_accepted(codes["hal"]) and is_accepted(codes["ida"])
  })
}

test "an invitation whose mail was still waiting for the relay is never sent" {
  play(() => {
    (master, (marc, marc_id)) = (signed_in("admin"), new_user("marc", :master))
    set_peer("smtp", :down)
    marc.send(Server.people.invite("spare", "spare@example.com", :master))
    wait(1m)
    master.send(Server.people.set_disabled(marc_id, true))

    since = checkpoint()
    set_peer("smtp", :ok)
    wait(2h)
    expect since.outgoing_calls("MAIL").is_empty()
  })
}

test "an invitation that races its master's removal is refused, or ends up disabled" {
  is_demoted = each(false, true)
  play(() => {
    (master, (marc, marc_id)) = (signed_in("admin"), new_user("marc", :master))
    inviting = Server.people.invite("spare", "spare@example.com", :master)
    removing = if is_demoted {
      Server.people.set_role(marc_id, :hand)
    } else {
      Server.people.set_disabled(marc_id, true)
    }

    simulate(only: [], () => {
      replies = tasks.map_index(2, i => {
        if i == 0 { marc.post_call(inviting) } else { master.post_call(removing) }
      })

      expect replies[0].status() is 200 | 401 | 403 and replies[1].status() == 200
      spares = master.send(Server.people.list()).filter(it => it.name == "spare")
      expect spares.size == if replies[0].status() == 200 { 1 } else { 0 }
      expect spares.all(it => it.is_disabled)
    })
  })
}

test "a link that races its master's removal is either used before it, or refused" {
  play(() => {
    (master, (marc, marc_id)) = (signed_in("admin"), new_user("marc", :master))
    accepting = Server.reset.set_password(invite(marc, "spare", :master), "a-password")
    removing = Server.people.set_disabled(marc_id, true)
    simulate(only: [], () => {
      replies = tasks.map_index(2, i => {
        if i == 0 { anonymous().post_call(accepting) } else { master.post_call(removing) }
      })

      expect replies[0].status() is 200 | 400 and replies[1].status() == 200
      is_in = replies[0].status() == 200
      spare = copy master.send(Server.people.list())[2]
      expect spare.is_invited != is_in and spare.is_disabled != is_in
    })
  })
}

// ## Every change to every kind of account

data Standing { role: Role, is_invited: Bool, is_disabled: Bool }

// Those who have accepted come first, so that setting them up doesn't touch those who haven't.
const standings: List<Standing> = [false, true].flat_map(is_invited => {
  Role.all.flat_map(role => {
    [false, true].map(is_disabled => Standing { role, is_invited, is_disabled })
  })
})

// Returns the code in their link.
fn add_account(master: TestClient, name: Str, standing: Standing) -> Text {
  code = invite(master, name, standing.role)
  if not standing.is_invited { expect is_accepted(code) }
  if standing.is_disabled {
    master.send(Server.people.set_disabled(id_of(master, name), true))
  }

  code
}

test "whatever is done to an account, others change just if it's a master's who accepted and now goes" {
  set_time_limit(5m)
  (at, new_role) = (each(0..12), each<Role?>(none, :farmer, :hand, :master))
  was = standings[at]
  is_disabled = if new_role is none { each(false, true) } else { was.is_disabled }
  now = Standing { ..was, role: new_role else was.role, is_disabled }

  // The account that's changed has a twin, so that there's another of every kind.
  before = standings[..=at] + standings[at..]
  has_gone = now.role != was.role or (now.is_disabled and not was.is_disabled)
  ends_invitations = was.role is :master and not was.is_invited and has_gone
  var expected = before.map(it => Standing {
    ..it,
    is_disabled: it.is_disabled or (ends_invitations and it.is_invited and it.role is not :farmer),
  })

  expected[at] = now

  play(() => {
    master = signed_in("admin")
    codes = List.filled_by(before.size, i => add_account(master, "person{i}", before[i]))
    id = id_of(master, "person{at}")
    if new_role is some(role) {
      master.send(Server.people.set_role(id, role))
    } else {
      master.send(Server.people.set_disabled(id, is_disabled))
    }

    listed = master.send(Server.people.list())[1..]
      .map(it => Standing { role: it.role, is_invited: it.is_invited, is_disabled: it.is_disabled })

    expect listed == expected
    for i, it in expected {
      expect is_accepted(codes[i])
        == (it.is_invited and not it.is_disabled and not before[i].is_disabled)
    }
  })
}
