// One batch, with the recipe that it was accepted with.
import ../../src/batches
import ./batch_parts { PhaseBadge, StayBar, wheels_of }
import ./layout { Shell }
import ./method_view { MethodSummary }

view BatchScreen(id: Text) at "/batches/{id}" in Shell {
  live detail = await Server.batches.detail(id)
  live batch = @detail.batch
  live title = "{@batch.stay.recipe.name} #{@batch.number}"

  <title>{@title}</title>
  <header>
    <hgroup>
      <h1>{@title}</h1>
      <p>"{wheels_of(@batch.stay)} from {@batch.farm}"</p>
    </hgroup>
    <PhaseBadge phase={@batch.phase}/>
  </header>
  <div class="card"><StayBar stay={@batch.stay} today={@detail.today}/></div>
  <div class="columns">
    <section class="stack">
      <h2>"Recipe as accepted"</h2>
      <MethodSummary method={@batch.stay.recipe.method}/>
      if @detail.is_recipe_changed {
        <p class="alert">"The recipe has been edited since. This batch keeps to the one above."</p>
      }
      if not @batch.note.is_blank() {
        <h3>"Note from the farm"</h3>
        <p class="note">{@batch.note}</p>
      }
    </section>
  </div>
}
