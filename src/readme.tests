// The example in README.md, step by step. Today is Monday 1 March.
import test_tabs { css, open_tab }
import server/scenarios { checkpoint }
import ../share/days
import ./helpers/screens { fill_in, sign_in_by_form }
import ./helpers/users { mailed_code }
import ./main { play }

test "the README's example goes from an empty cellar to a work list" with scenarios, test_tabs {
  play(() => {
    (office, since) = (open_tab("/"), checkpoint())
    sign_in_by_form(office, "admin", "a-password")
    office.click("Capacity")
    for room in ["Drying room", "Ripening room"] { office.type(room, "20") }
    for weekday in days.weekday_names { office.type(weekday, "600") }
    office.click("Save capacity")

    office.click("Recipes")
    office.click("New recipe")
    office.type("Name", "Tomme")
    office.type("Days of drying", "3")
    office.type("Turn every … days of drying", "1")
    office.type("Days of ripening", "6")
    office.type("Shelf places", "2")
    office.type("Seconds to turn", "30")
    office.click("Save recipe")

    office.click("People")
    office.click("Invite someone")
    office.type("Name of the farm or person", "Ann")
    office.type("Email", "ann@example.com")
    office.click("Send invitation")
    farm = open_tab("/reset#{mailed_code("ann", since)}", browser: "private")
    farm.type("Password", "anns-password")
    farm.click("Set password")
    farm.click("Sign in with it")
    sign_in_by_form(farm, "ann", "anns-password")

    farm.click("Book")
    fill_in(farm, 10, 1)
    farm.click("Book this batch")
    expect farm.is_visible("The batch is confirmed.") and farm.texts(css("h1")) == ["Tomme #1"]

    farm.click("Book")
    fill_in(farm, 10, 1)
    expect farm.is_visible("The drying room hasn't enough space on Monday 1 March 2027.")
    farm.click("Arrive on 7 Mar instead")
    farm.click("Book this batch")
    expect farm.texts(css("h1")) == ["Tomme #2"]

    office.click("Work")
    expect office.texts(css(".job strong"))
      == ["Receive 10 wheels into the drying room", "Turn 10 wheels"]
    expect office.texts(css(".job .number")) == ["5 min"]
  })
}
