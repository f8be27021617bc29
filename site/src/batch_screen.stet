// One batch, with the recipe that it was accepted with.
import calls
import widgets/dialog
import ../../share/days
import ../../src/batches { ListedBatch }
import ../../src/canceling
import ../../src/work { JobId }
import ./batch_parts { PhaseBadge, StayBar, wheels_of }
import ./diary { Diary }
import ./layout { Shell }
import ./method_view { MethodSummary }
import ./wheels_dialog { WheelsDialog }

view BatchScreen(id: Text) at "/batches/{id}" in Shell {
  live detail = await Server.batches.detail(id)
  live batch = @detail.batch
  live title = @batch.stay.title(@batch.number)
  var is_changing_wheels = false
  var own_changes = 0

  <title>{@title}</title>
  <header>
    <hgroup>
      <h1>{@title}</h1>
      <p>"{wheels_of(@batch.stay)} from {@batch.farm}"</p>
    </hgroup>
    <div class="row">
      <PhaseBadge phase={@batch.phase}/>
      if @detail.may_hand_over { <HandOverButton batch={@batch}/> }
      if @detail.may_change_wheels {
        <button on.click={@is_changing_wheels = true}>"Change wheels"</button>
      }
      // The key keeps it from warning of a change that the person has since saved over.
      if @detail.may_cancel { <CancelButton key={@own_changes} batch={@batch}/> }
    </div>
  </header>
  if @batch.stay.is_cut_short() {
    <p class="alert warning">
      "This stay was cut short, to end on {days.long(@batch.stay.end())}."
    </p>
  }
  <div class="card"><StayBar stay={@batch.stay} today={@detail.today}/></div>
  <div class="columns batch-columns">
    <section class="stack wide"><Diary detail={@detail}/></section>
    <section class="stack">
      <h2>"Recipe as accepted"</h2>
      <MethodSummary method={@batch.stay.recipe.method}/>
      if @detail.is_recipe_changed {
        <p class="alert">"The recipe has been edited since. This batch keeps to the one above."</p>
      }
      if not @batch.note.is_blank() {
        <h3>"Note from the farm"</h3>
        <p class="note">{@batch.note}</p>
      }
    </section>
  </div>

  // It stays open if the wheels come in meanwhile, so that the person is told why it's too late.
  if @is_changing_wheels {
    <WheelsDialog
      batch={@batch}
      on.save={@own_changes += 1}
      on.close={@is_changing_wheels = false}
    />
  }
}

view HandOverButton(batch: ListedBatch) {
  live job = JobId { batch_id: batch.id, day: batch.stay.end(), chore: :hand_over }

  <button class="primary" on.click={await Server.work.set_done(@job, batch.stay.wheels, true)}>
    "Mark as collected"
  </button>
}

view CancelButton(batch: ListedBatch) {
  live decision = calls.deciding_on(batch)

  fn cancel() {
    is_sure = await dialog.confirm(
      "Cancel this batch?",
      detail: "Its shelves and minutes are freed for other batches. This can't be undone, and nobody is sent a message.",
      accept: "Yes, cancel it",
      decline: "Keep it",
      is_destructive: true,
    )
    if is_sure { await Server.canceling.cancel(@decision.seen) }
  }

  <button on.click={await cancel()}>"Cancel batch"</button>
}
