// A cellar that's closed on Sundays, as its people see it. The 7th and the 14th are Sundays.
import calls { Seen }
import test_tabs { css }
import server/scenarios { TestClient, wait }
import ../share/limits { Capacity }
import ../share/stays { Phase }
import ./batches
import ./cellar
import ./helpers/samples {
  booked_in_march, canceling_of, cannot_close, jobs_of, march, open_six_days, request, set_capacity,
  six_days, tick, with_leeway,
}
import ./helpers/screens { days_marked, fill_in }
import ./helpers/users { new_farmer, new_hand }
import ./main { play }
import ./planning
import ./work

with scenarios

const from_the_first = "receive 1, turn 1 2 3 5 6 9, move 4, wash 6 9, hand_over 10"

fn close(master: TestClient, day_of_march: Int) {
  master.send(Server.cellar.set_special_days(march(day_of_march), none, 0, "A wedding"))
}

// ## Booking

test "care that's due on a Sunday is given on the Saturday, and later care keeps its dates" {
  play(() => {
    (master, entry) = open_six_days()
    expect jobs_of(master, new_farmer("ann").send(request(entry, 10, 1))) == from_the_first
    expect booked_in_march(master, :labor)[..10] == [5, 5, 5, 0, 5, 20, 0, 0, 20, 0]
    expect booked_in_march(master, :ripening)[..10] == [0, 0, 0, 20, 20, 20, 20, 20, 20, 0]
  })
}

test "a move and a handover wait for Monday, and the wheels keep their shelves" {
  play(() => {
    ((master, entry), ann) = (open_six_days(), new_farmer("ann"))
    first = ann.send(request(entry, 10, 4))
    expect jobs_of(master, first)
      == "receive 4, turn 4 5 6 9 11 13, move 8, wash 10 13, hand_over 15"
    expect booked_in_march(master, :drying) == [0, 0, 0, 20, 20, 20, 20, 0, 0, 0, 0, 0, 0, 0, 0]
    expect booked_in_march(master, :ripening)
      == [0, 0, 0, 0, 0, 0, 0, 20, 20, 20, 20, 20, 20, 20, 0]

    second = ann.send(request(entry, 10, 5))
    expect jobs_of(master, second)
      == "receive 5, turn 5 6 9 11 13, move 8, wash 10 13, hand_over 15"
    expect booked_in_march(master, :labor)[5] == 5 + 5

    for (days_on, phase) in [(6, Phase.drying), (1, :ripening), (6, :ripening), (1, :ready)] {
      wait(24h * days_on)
      expect master.send(Server.batches.detail(first)).batch.phase == phase
    }
  })
}

test "the form gives the plan's dates, and the batch's bar and diary follow them" with test_tabs {
  play(() => {
    _ = open_six_days()
    tab = new_farmer("ann").open_tab("/book")
    fill_in(tab, 10, 4)
    expect tab.texts(css(".stay-dates dd")) == ["4 Mar 2027", "8 Mar 2027", "15 Mar 2027"]
    tab.click("Book this batch")
    expect tab.texts(css(".stay-dates dd")) == ["4 Mar 2027", "8 Mar 2027", "15 Mar 2027"]
    expect tab.count(css(".stay-bar > .tone-drying[style*='4']")) == 1
    expect tab.count(css(".stay-bar > .tone-ripening[style*='7']")) == 1
    expect tab.texts(css(".diary-day.tone-drying")) == ["4", "5", "6", "7"]
    expect tab.texts(css(".diary-day.tone-ripening")) == ["8", "9", "10", "11", "12", "13", "14"]
    expect days_marked(tab, "Turn") == ["4", "5", "6", "9", "11", "13"]
    expect days_marked(tab, "Wash") == ["10", "13"]
  })
}

// Even 10,000 wheels are told of the closed day, and not of the shelves.
test "a batch that would arrive on a Sunday, or can't wait for Monday, is offered only a date"
    with test_tabs {
  play(() => {
    ((master, usual), ann) = (open_six_days(), new_farmer("ann"))
    (arrival, leeway) = each((7, 1), (4, 0))
    entry = with_leeway(master, usual, leeway, 1)
    expect ann.send(request(entry, 10, arrival)) fails e
      and e.message
        == "This batch wasn't booked. The cellar is closed on Sunday 7 March 2027. The next arrival date that fits is Monday 8 March 2027."

    tab = ann.open_tab("/book")
    for (wheels, buttons) in [(10, "Arrive on 8 Mar instead"), (10_000, "")] {
      fill_in(tab, wheels, arrival)
      expect tab.is_visible("The cellar is closed on Sunday 7 March 2027.")
      expect tab.texts(css(".verdict button")).join(", ") == buttons
    }
  })
}

test "care that's brought forward needs the minutes of the day that it lands on" with test_tabs {
  play(() => {
    ((master, entry), ann) = (open_six_days(), new_farmer("ann"))
    set_capacity(master, Capacity { ..six_days, week: [600, 600, 600, 600, 600, 19, 0] })
    tab = ann.open_tab("/book")
    fill_in(tab, 10, 1)
    expect tab.is_visible("The staff haven't enough time on Saturday 6 March 2027.")
    expect tab.texts(css(".verdict button"))
      == ["Arrive on 3 Mar instead", "Keep the date, with 9 wheels"]
    expect ann.send(request(entry, 10, 1)) fails e
      and e.message.contains("time on Saturday 6 March")

    set_capacity(master, Capacity { ..six_days, week: [600, 600, 600, 600, 600, 20, 0] })
    _ = ann.send(request(entry, 10, 1))
  })
}

test "two closed days in a row take two days' leeway" {
  play(() => {
    ((master, entry), ann) = (open_six_days(), new_farmer("ann"))
    close(master, 6)
    expect ann.send(request(entry, 10, 1)) fails e
      and e.message
        == "This batch wasn't booked. The cellar is closed on Sunday 7 March 2027. The next arrival date that fits is Thursday 4 March 2027."

    id = ann.send(request(with_leeway(master, entry, 1, 2), 10, 1))
    expect jobs_of(master, id) == "receive 1, turn 1 2 3 5 9, move 4, wash 5 9, hand_over 10"
    expect booked_in_march(master, :labor)[4] == 20
  })
}

// ## Later changes

test "a day can't be closed if a batch has a job on it, even one that takes no minutes" {
  play(() => {
    (master, entry) = open_six_days()
    _ = new_farmer("ann").send(request(entry, 10, 1))
    settings = master.send(Server.cellar.settings())
    expect close(master, 1) fails e and e.message == cannot_close("Monday 1")
    expect close(master, 4) fails e and e.message == cannot_close("Thursday 4")
    expect close(master, 10) fails e and e.message == cannot_close("Wednesday 10")
    expect master.send(Server.cellar.set_special_days(march(4), march(12), 0, "")) fails e
      and e.message == cannot_close("Thursday 4")
    expect set_capacity(master, Capacity {
      ..six_days,
      week: [600, 600, 0, 600, 600, 600, 0],
    }) fails e and e.message == cannot_close("Wednesday 3")

    expect master.send(Server.cellar.settings()) == settings

    close(master, 8)
    close(master, 11)
  })
}

test "a weekday can be closed once its jobs have passed, or have been canceled, but not on their day" {
  play(() => {
    ((master, entry), ann) = (open_six_days(), new_farmer("ann"))
    no_wednesdays = Capacity { ..six_days, week: [600, 600, 0, 600, 600, 600, 0] }
    (_, later) = (ann.send(request(entry, 10, 1)), ann.send(request(entry, 10, 17)))
    wait(24h * 9)
    expect set_capacity(master, no_wednesdays) fails e and e.message == cannot_close("Wednesday 10")
    wait(24h)
    expect set_capacity(master, no_wednesdays) fails e and e.message == cannot_close("Wednesday 17")
    ann.send(canceling_of(ann, later))
    set_capacity(master, no_wednesdays)
  })
}

test "opening a day or editing a leeway changes new batches, and no accepted one" {
  play(() => {
    ((master, entry), ann) = (open_six_days(), new_farmer("ann"))
    first = ann.send(request(entry, 10, 1))
    close(master, 8)
    master.send(Server.cellar.set_special_days(march(7), none, 600, ""))
    strict = with_leeway(master, entry, 0, 0)
    expect jobs_of(master, first) == from_the_first
    expect jobs_of(master, ann.send(request(strict, 10, 1)))
      == "receive 1, turn 1 2 3 5 7 9, move 4, wash 6 9, hand_over 10"

    sunday = copy master.send(Server.cellar.settings()).special_days[0]
    expect master.send(Server.cellar.remove_special_day(Seen.of(sunday))) fails e
      and e.message == cannot_close("Sunday 7")
  })
}

// ## Canceling

test "a cancellation's handover waits for Monday, and its wheels keep their shelves" {
  play(() => {
    ((master, entry), hal) = (open_six_days(), new_hand("hal"))
    id = new_farmer("ann").send(request(entry, 10, 1))
    wait(24h * 5)
    hal.send(tick(id, 6, :turn))
    if each(false, true) { wait(24h) }
    master.send(canceling_of(master, id))

    expect jobs_of(master, id) == "receive 1, turn 1 2 3 5 6, move 4, wash 6, hand_over 8"
    expect booked_in_march(master, :ripening)[..10] == [0, 0, 0, 20, 20, 20, 20, 0, 0, 0]
    expect close(master, 8) fails e and e.message == cannot_close("Monday 8")
  })
}

test "it waits whatever the leeway, by the days that are closed when it's canceled" with test_tabs {
  play(() => {
    ((master, entry), ann) = (open_six_days(), new_farmer("ann"))
    id = ann.send(request(entry, 10, 1))
    close(master, 8)
    wait(24h * 6)
    office = master.open_tab("/batches/{id}")
    office.click("Cancel batch")
    office.click("Yes, cancel it")
    expect office.is_visible("This stay was cut short, to end on Tuesday 9 March 2027.")
    expect jobs_of(master, id).ends_with("wash 6, hand_over 9")
    expect ann.open_tab("/batches").is_visible("10 wheels · collect them in 2 days")
  })
}

test "the master can cancel while the wheels wait for their handover, which stays where it is" {
  play(() => {
    (master, entry) = open_six_days()
    id = new_farmer("ann").send(request(entry, 10, 4))
    planned = jobs_of(master, id)
    wait(24h * 13)
    master.send(canceling_of(master, id))
    expect jobs_of(master, id) == planned
  })
}

// ## What the screens say

test "the form marks the days that fit by the plan, and closed days apart from full ones"
    with test_tabs {
  play(() => {
    (master, entry) = open_six_days()
    _ = with_leeway(master, entry, 0, 1)
    close(master, 25)
    tab = new_farmer("ann").open_tab("/book")
    tab.click("Tomme")
    expect tab.texts(css(".closed")) == ["7", "14", "21", "25", "28"]
    tab.type("Wheels", "10")
    expect tab.texts(css(".closed")) == ["7", "14", "21", "25", "28"]
    expect tab.texts(css(".fits"))[..7].join(" ") == "1 2 3 8 9 10 15"
    expect tab.texts(css(".full"))[..7].join(" ") == "4 5 6 11 12 13 18"

    tab.click("Thursday 25 March 2027, closed")
    expect tab.is_visible("The cellar is closed on Thursday 25 March 2027.")
    expect not tab.screen().contains("wedding")
  })
}

test "the calendar and the work list say that a day is closed" with test_tabs {
  play(() => {
    ((master, entry), hal) = (open_six_days(), new_hand("hal"))
    _ = new_farmer("ann").send(request(entry, 10, 1))
    close(master, 8)
    master.send(Server.cellar.set_special_days(march(14), none, 1, ""))
    expect master.open_tab("/cellar").has_text(css("main"), "A day with 0 minutes is closed.")

    tab = hal.open_tab("/calendar")
    expect tab.texts(css(".day:has(strong) b")) == ["7", "8", "21", "28"]
    expect tab.texts(css(".day[href$='03-07'] :is(.figure, strong)"))
      == ["0/1000", "20/1000", "0/0", "Closed"]
    tab.click(css(".day[href$='03-07']"))
    expect tab.is_visible("Closed") and tab.is_visible("There's nothing to do on this day.")
    tab.click("Previous day")
    expect not tab.is_visible("Closed") and tab.texts(css(".stats dd"))[1] == "20 of 600"
  })
}

test "a day that has passed isn't called closed by a week that was set since" {
  play(() => {
    (master, _) = open_six_days()
    close(master, 1)
    wait(48h)
    set_capacity(master, Capacity { ..six_days, week: [600, 0, 0, 600, 600, 600, 0] })
    expected: List<Bool> = [true, false, true, false]
    expect master.send(Server.planning.month(none)).days[..4].map(it => it.is_closed) == expected
    expect [1, 2, 3, 4].map(day => master.send(Server.work.list(march(day))).is_closed) == expected
  })
}
