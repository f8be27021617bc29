import ./helpers/edits { batch_on, broken_by_master }
import ./helpers/samples { march_day }

test "the ledger has just what the batches need" {
  rule = "the ledger has just what the batches need"
  expect broken_by_master(db => db.batches.put("2", Private("bo", batch_on(5)))) == rule
  expect broken_by_master(db => db.booked.remove(march_day(6))) == rule
  stray = each(Load { drying: 1 }, Load { ripening: 1 }, Load { labor: 1 })
  expect broken_by_master(db => db.booked.put(march_day(30), stray)) == rule
}
