import test_tabs { css }
import server/scenarios { wait }
import ../share/limits { Capacity }
import ./cellar
import ./helpers/samples { canceling_of, march, open_cellar, request, roomy }
import ./helpers/users { new_farmer, new_hand }
import ./main { play }

with scenarios

fn day_cell(date: Str, part: Str) -> Text { css(".day[href$='{date}'] {part}") }

test "each day shows what's booked, out of what there is" with test_tabs {
  play(() => {
    ((master, entry), ann) =
      (open_cellar(Capacity { ..roomy, drying: 50, ripening: 22 }), new_farmer("ann"))
    master.send(Server.cellar.set_special_days(march(6), none, 30, "Market day"))
    _ = ann.send(request(entry, 10, 1))
    _ = ann.send(request(entry, 1, 5))
    wait(24h)

    tab = new_hand("hal").open_tab("/calendar")
    expect tab.texts(day_cell("03-01", ".figure")) == ["20", "0", "5"]
    expect tab.texts(day_cell("03-02", ".figure")) == ["20/50", "0/22", "5/600"]
    expect tab.texts(day_cell("03-06", ".figure")) == ["2/50", "20/22", "16/30"]
    expect tab.texts(day_cell("03-06", ".tight .figure")) == ["20/22"]
    expect tab.count(day_cell("03-06", ".tone-labor [style*='53%']")) == 1
    expect tab.texts(day_cell("03-06", "small")) == ["Market day"]
    expect tab.texts(day_cell("03-14", ".figure")) == ["0/50", "0/22", "0/600"]
    expect tab.texts(css(".day[aria-current] b")) == ["2"]
  })
}

test "the timeline has a batch in each month that it stays in" with test_tabs {
  play(() => {
    ((master, entry), ann) = (open_cellar(roomy), new_farmer("ann"))
    _ = ann.send(request(entry, 10, 30))
    _ = ann.send(request(entry, 4, 23))  // It leaves on the morning of 1 April.

    tab = master.open_tab("/calendar")
    expect tab.texts(css(".lane-name small")) == ["ann · 4 wheels", "ann · 10 wheels"]
    tab.click("Next month")
    expect tab.is_visible("April 2027")
      and tab.texts(css(".lane-name small")) == ["ann · 10 wheels"]
    expect tab.count(css(".lane .tone-drying:first-child")) == 1
    expect (tab.count(css(".lane .tone-drying")), tab.count(css(".lane .tone-ripening"))) == (1, 6)

    // 1 April 2027 is a Thursday.
    expect tab.count(css(".month-days > [style*='4'] > .day[href$='04-01']")) == 1
    tab.click("Next month")
    expect tab.is_visible("No batch is in the cellar during this month.")
  })
}

test "a canceled batch is on the timeline only if its wheels came in" {
  play(() => {
    ((master, entry), ann) = (open_cellar(roomy), new_farmer("ann"))
    (arrived, expected) = (ann.send(request(entry, 10, 1)), ann.send(request(entry, 10, 5)))
    wait(24h)
    for id in [copy arrived, expected] { master.send(canceling_of(master, id)) }
    expect master.send(Server.planning.month(none)).batches.map(it => copy it.id) == [arrived]
  })
}

test "a farmer can't see the calendar" {
  play(() => {
    expect new_farmer("ann").send(Server.planning.month(none)) fails e and e.kind is :forbidden
  })
}
