import ../helpers/edits { broken_by, broken_by_master, put_tick }
import ../helpers/samples { march_day }
import ../state { Tick }

test "only a job that's on a list is ticked, and not before its day" {
  (id, of_march, chore_name) =
    each(("1", 6, "move"), ("1", 5, "wash"), ("1", 5, "taste"), ("2", 5, "turn"))
  expect broken_by_master(db => put_tick(edit db, "1", 3, "receive")) is none
  expect broken_by_master(db => put_tick(edit db, id, of_march, chore_name))
    == "only a job that's on a list is ticked, and not before its day"
}

test "only staff tick off work, each in their own name" {
  place: (Text, Day, Text) = ("1", march_day(5), "turn")
  hals = Tick { user_id: "hal", at: Moment.epoch() }
  rule = "only staff tick off work, each in their own name"
  expect broken_by("hal", :hand, db => db.ticks.put(place, hals)) is none
  expect broken_by("hal", :farmer, db => db.ticks.put(place, hals)) == rule
  expect broken_by("ida", :hand, db => db.ticks.put(place, hals)) == rule
}
