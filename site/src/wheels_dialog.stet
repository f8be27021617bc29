// Where a batch's number of wheels is changed.
import calls
import widgets/dialog
import widgets/toasts
import ../../src/batches { ListedBatch }
import ../../src/recounting { Count }
import ./batch_parts { wheels_of }
import ./layout { Field }

// This decides on the batch and doesn't edit a draft, since a draft would let in someone else's
// change that came after the dialog opened and before anything was typed.
pub view WheelsDialog(batch: ListedBatch, on.save, on.close) {
  live decision = calls.deciding_on(Count { batch_id: batch.id, wheels: batch.stay.wheels })

  <dialog.Dialog aria-label="Number of wheels" on.close={on.close()}>
    <h2>"Number of wheels"</h2>
    <form
      on.submit={
        await Server.recounting.change_wheels(@decision.seen, form)
        toasts.show("The number of wheels is saved.", kind: :success)
        await on.save()
        await on.close()
      }
    >
      <p class="muted">"This batch has {wheels_of(batch.stay)}. Its dates won't change."</p>
      <Field label="Wheels" name="wheels" inputmode="numeric" value={batch.stay.wheels} autofocus/>
      <footer>
        <button type="button" on.click={on.close()}>"Cancel"</button>
        <button class="primary">"Save"</button>
      </footer>
    </form>
  </dialog.Dialog>
}
