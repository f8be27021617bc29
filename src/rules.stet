// What the store's rules share. They're in rules/, with a file for each subject, whose `check`
// lists them. Each has its place in NOTES.md, its sentence, and a function that's named after that,
// which compares the State before a change with the State after it. The `proved require` below it
// says that no change can break it, and the .tests file beside it breaks it on purpose.
import server/private_rows { Private }
import server/saved_state { Tx }
import ./roles { Role }
import ./state { Batch, State }

// This doesn't ask access.stet, or it would share a mistake there.
pub fn is_master(tx: Tx) -> Bool { tx.role >= Role.master.rank() }

// Only the rules may call this, apart from claims, which never run. main.stet makes sure of that.
pub fn opened(stored: Private<Batch>) -> read Batch {
  from stored

  stored.read(private_rows.read_as(stored.owner)) else panic("an owner can read their own row")
}

pub fn is_same_capacity(before: State, after: State) -> Bool {
  after.capacity == before.capacity
    and after.special_days.all_changes(before.special_days, (_, _, _) => false)
}
