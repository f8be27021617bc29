// Proves that what a farmer is sent doesn't depend on other farms' batches, apart from the room
// that they take in all. Nothing calls this code. Give a case here to each new export that reads
// the State and doesn't take `Staff`.
import calls { Seen }
import time
import server/backend { Now, Tx, User }
import ../share/aging { Note }
import ../share/stays { Wheels }
import ./account
import ./batches { BatchList, ListedBatch }
import ./booking
import ./canceling
import ./planning
import ./recipes { Entry }
import ./recounting { Count }
import ./roles { Role }
import ./state { State }
import ./work { JobId }

// The two cellars may have any other farms, with any number of batches. The ledger is the same,
// since a farmer has to be told what fits. So are the ticks, since a proof can't follow a walk
// through a table that differs. This doesn't ask access.stet, or it would share a mistake there.
spec fn look_alike(one: State, other: State, farmer: User) -> Bool {
  farmer.role < Role.hand.rank()
    and identical(other, State {
      ..one,
      batches: other.batches,
      names: other.names,
      tallies: other.tallies,
    })
    and identical(one.names.row(farmer.id), other.names.row(farmer.id))
    and identical(one.tallies.row(farmer.id), other.tallies.row(farmer.id))
    and every id: Text {
      if one.batches.row(id)?.owner == farmer.id or other.batches.row(id)?.owner == farmer.id {
        identical(one.batches.row(id), other.batches.row(id))
      }
    }
}

// A refusal can give something away too, so it's compared like a reply.
type Outcome<T, E> = replied(T) | refused(E)

fn outcome<T, E>(call: fn() -> T fails E) -> Outcome<T, E> {
  :replied(call() catch refusal { return :refused(refusal) })
}

fn agree<T, E>(one: State, other: State, ask: fn(State) -> T fails E) -> ProofOnly<Bool> {
  (first, second) = (outcome(() => ask(one)), outcome(() => ask(other)))
  proof_only(identical(first, second))
}

pub type Query =
  | me
  | recipe_book
  | batch_detail(id: Text)
  | check_room(recipe_id: Text, wheels: Wheels, arrival: time.Date)
  | fitting_days(recipe_id: Text, wheels: Wheels?, date: time.Date)
  | work_list(date: time.Date?)
  | month_plan(date: time.Date?)

pub fn queries_agree(
  one: State,
  other: State,
  farmer: User,
  now: Now,
  query: Query,
) -> ProofOnly<Bool> fails nothing {
  proved require look_alike(one, other, farmer)
  claim result

  match query {
    :me => agree(one, other, db => account.me(farmer, db))
    :recipe_book => agree(one, other, db => recipes.list(farmer, db))
    :batch_detail(id) => agree(one, other, db => batches.detail(farmer, db, now, id))
    :check_room(id, wheels, date) =>
      agree(one, other, db => booking.check_room(farmer, db, now, id, wheels, date))
    :fitting_days(id, wheels, date) =>
      agree(one, other, db => booking.fitting_days(farmer, db, now, id, wheels, date))
    :work_list(date) => agree(one, other, db => work.list(farmer, db, now, date))
    :month_plan(date) => agree(one, other, db => planning.month(farmer, db, now, date))
  }
}

// The list comes from a walk, so this leaves out its order.
pub fn lists_agree(one: State, other: State, farmer: User, now: Now) -> ProofOnly<Bool> {
  proved require look_alike(one, other, farmer)
  claim succeeds and result

  (first, second) = (batches.list(farmer, one, now), batches.list(farmer, other, now))

  // The claim isn't proved without this step, since a batch's status counts its ticks.
  prove every shown in first.batches, twin in second.batches {
    if shown.id == twin.id { identical(shown, twin) }
  }

  proof_only(
    identical(second, BatchList { ..first, batches: second.batches })
      and every shown: ListedBatch { first.batches.has(shown) == second.batches.has(shown) }
  )
}

pub type Mutation =
  | book(seen: Seen<Entry>, wheels: Wheels, arrival: time.Date, note: Note, for_farm: Text?)
  | cancel(seen: Seen<ListedBatch>)
  | set_done(job: JobId, seen_wheels: Wheels, is_done: Bool)

pub fn mutations_agree(
  edit one: State,
  edit other: State,
  farmer: User,
  edit tx: Tx,
  edit same_tx: Tx,
  mutation: Mutation,
) -> ProofOnly<Bool> fails nothing {
  proved require look_alike(one, other, farmer) and identical(tx, same_tx)
  claim result

  first = outcome(() => reply_to(edit one, farmer, edit tx, mutation))
  second = outcome(() => reply_to(edit other, farmer, edit same_tx, mutation))
  proof_only(identical(first, second))
}

fn reply_to(edit db: State, farmer: User, edit tx: Tx, mutation: Mutation) -> Text? {
  match mutation {
    :book(seen, wheels, arrival, note, for_farm) =>
      return booking.book(farmer, edit db, edit tx, seen, wheels, arrival, note, for_farm)
    :cancel(seen) => canceling.cancel(farmer, edit db, edit tx, seen)
    :set_done(job, wheels, is_done) => work.set_done(farmer, edit db, edit tx, job, wheels, is_done)
  }

  none
}

// As a case of `Mutation`, this would make that proof too long.
pub fn recounts_agree(
  edit one: State,
  edit other: State,
  farmer: User,
  edit tx: Tx,
  edit same_tx: Tx,
  seen: Seen<Count>,
  wheels: Wheels,
) -> ProofOnly<Bool> fails nothing {
  proved require look_alike(one, other, farmer) and identical(tx, same_tx)
  claim result

  first = outcome(() => recounting.change_wheels(farmer, edit one, edit tx, seen, wheels))
  second = outcome(() => recounting.change_wheels(farmer, edit other, edit same_tx, seen, wheels))
  proof_only(identical(first, second))
}
