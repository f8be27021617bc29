import test_tabs { css, open_tab }
import server/scenarios { anonymous, checkpoint, wait }
import ./helpers/screens { sign_in_by_form }
import ./helpers/users { new_farmer, signed_in }
import ./main { play }
import ./people
import ./reset

test "signing in takes the right password, which its owner can change" with scenarios, test_tabs {
  play(() => {
    (_, tab) = (new_farmer("ann"), open_tab("/"))
    sign_in_by_form(tab, "ann", "a-wrong-one")
    expect tab.is_visible("Those details don't match an account.")
    sign_in_by_form(tab, "ann", "a-password")
    tab.visit("/account")
    tab.type("Current password", "a-password")
    tab.type("New password", "another-password")
    tab.click("Change password")
    expect tab.is_visible("Your password has been changed.")
  })
}

test "a stranger can't join, and is sent no mail" with scenarios, test_tabs {
  play(() => {
    (master, since, tab) = (signed_in("admin"), checkpoint(), open_tab("/"))
    expect tab.is_visible("New here? Ask the cellar master for an invitation.")
    expect tab.texts(css("button")) == ["Sign in"]

    for code in ["null", `""`, `"k7qm-2x9d-ht4b"`] {
      fields = `"name": "bo", "email": "bo@example.com", "password": "a-password"`
      reply = anonymous().post("/_calls/account/join", "\{{fields}, \"code\": {code}}")
      expect reply.status() == 403 and reply.text_at("message") == "You need an invitation to join."
    }

    anonymous().send(Server.reset.send_link("bo@example.com"))
    wait(1m)
    expect since.outgoing_calls("MAIL").is_empty()
    expect master.send(Server.people.list()).map(it => copy it.email) == ["admin@example.com"]
    expect anonymous().send(Server.account.sign_in("bo@example.com", "a-password")) fails _
  })
}
