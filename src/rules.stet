// What the store's rules share. They're in rules/, with a file for each subject, whose `check`
// lists them. Each has its place in NOTES.md, its sentence, and a function that's named after that,
// which compares the State before a change with the State after it. The `proved require` below it
// says that no change can break it, and the .tests file beside it breaks it on purpose.
//
// Some of the numbered rules in NOTES.md are about replies or accounts, which the store's rules
// can't see. So this is where each is checked:
//
//     1, 5           rules/capacity_rules.stet
//     2              exactness.stet, by way of `State.rules`
//     3              the claims on booking.book
//     4, 6, 7        rules/batch_rules.stet
//     8, 9, 10       the rules that begin with "only", privacy.stet and access.tests
//     11             the claims on people.Invitation.save
//     12             rules/name_rules.stet
//     13, 14, 15     rules/closed_day_rules.stet, and for 14, the lemmas in share/stays.stet
//     16, 17         rules/batch_rules.stet, and the claims on recounting.change_wheels
//     18             the claims on work.set_done
//     19             former_masters.tests, and the claims in main.stet
import server/private_rows { Private }
import server/saved_state { Tx }
import ./roles { Role }
import ./state { Batch, State }

// This doesn't ask access.stet, or it would share a mistake there.
pub fn is_master(tx: Tx) -> Bool { tx.role >= Role.master.rank() }

// Only the rules may call this, apart from claims, which never run. main.stet makes sure of that.
pub fn opened(stored: Private<Batch>) -> read Batch {
  from stored

  stored.read(private_rows.read_as(stored.owner)) else panic("an owner can read their own row")
}

pub fn is_same_capacity(before: State, after: State) -> Bool {
  after.capacity == before.capacity
    and after.special_days.all_changes(before.special_days, (_, _, _) => false)
}
