// A farmer's own batches, or for staff, every farm's.
import ../../share/days { Day }
import ../../src/account
import ../../src/batches { ListedBatch }
import ./batch_parts { PhaseBadge, StayBar, wheels_of }
import ./batch_table { BatchTable }
import ./layout { Shell }
import ../../share/stays { Phase }

view BatchesScreen() at "/batches" in Shell {
  live me = await Server.account.me()
  live list = await Server.batches.list()
  live title = if @me.role is :farmer { "My batches" } else { "Batches" }

  <title>{@title}</title>
  <header>
    <hgroup><h1>{@title}</h1><p>{days.long(@list.today)}</p></hgroup>
    if @me.role is not :hand { <a class="button primary" href="/book">"Book a batch"</a> }
  </header>
  <Totals listed={@list.batches}/>
  if @me.role is :farmer {
    <OwnBatches listed={@list.batches} today={@list.today}/>
  } else {
    <BatchTable listed={@list.batches} shows_farms={true}/>
  }
}

view Totals(listed: List<ListedBatch>) {
  if listed.is_empty() { return }
  <dl class="stats">
    for phase in [Phase.expected, :drying, :ripening, :ready, :cut_short] key phase {
      wheels = listed.filter(it => it.phase == phase).sum(it => Int(it.stay.wheels))
      if phase is :cut_short and wheels == 0 { continue }
      <div><dt>"Wheels {phase.title.lower_ascii()}"</dt><dd>{wheels.with_commas()}</dd></div>
    }
  </dl>
}

view OwnBatches(listed: List<ListedBatch>, today: Day) {
  live current = listed.filter(it => not it.phase.is_over())
  live earlier = listed.filter(it => it.phase.is_over())

  if @current.is_empty() {
    <p class="empty">"You have no cheese in the cellar, and none on its way."</p>
  }
  <ul class="cards">
    for batch in @current { <BatchCard batch={batch} today={today}/> }
  </ul>
  if not @earlier.is_empty() {
    <section>
      <h2>"Earlier batches"</h2>
      <BatchTable listed={@earlier} shows_farms={false}/>
    </section>
  }
}

view BatchCard(batch: ListedBatch, today: Day) {
  <li class="card linked">
    <header>
      <h2><a href="/batches/{batch.id}">{batch.stay.title(batch.number)}</a></h2>
      <PhaseBadge phase={batch.phase}/>
    </header>
    <p class="muted">"{wheels_of(batch.stay)} · {what_comes_next(batch, today)}"</p>
    if batch.phase is not :cut_short { <StayBar stay={batch.stay} today={today}/> }
  </li>
}

fn what_comes_next(batch: ListedBatch, today: Day) -> Text {
  match batch.phase {
    :expected => "bring them {days_from_now(batch.stay.arrival - today)}"
    :drying | :ripening => "ready {days_from_now(batch.stay.end() - today)}"
    :cut_short if today < batch.stay.end() =>
      "collect them {days_from_now(batch.stay.end() - today)}"
    else => "waiting to be collected"
  }
}

fn days_from_now(count: Int) -> Text {
  match count {
    0 => "today"
    1 => "tomorrow"
    else => "in {count} days"
  }
}
