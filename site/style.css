@import "stet/look";

/* The color of a washed rind. The build works out the page's other colors from it. */
@palette { color: #9a4f1a; gray: warm }

:root {
  --font-heading: "Iowan Old Style", "Palatino Linotype", Palatino, Charter, Georgia, serif;
  --vault: #2b1f16;
  --drying: light-dark(#d99a26, #e3b04f);
  --ripening: light-dark(#5c8a57, #82b07b);
  --labor: light-dark(#5b7fa8, #86a9d1);
  --hatching: repeating-linear-gradient(135deg, light-dark(#00000014, #ffffff1a) 0 3px, transparent 3px 6px);
}

/* Each room, and the staff's time, has the same color on every screen. */
.tone-drying { --tone: var(--drying) }
.tone-ripening { --tone: var(--ripening) }
.tone-labor { --tone: var(--labor) }
.swatch { display: inline-block; width: .7em; height: .7em; border-radius: 50%; background: var(--tone); flex: none }

/* The frame */
.logo { width: 1.75rem; height: 1.75rem; flex: none }
.brand { font-family: var(--font-heading); font-size: 1.15rem }
.shell > header, .shell > header > nav { background: var(--vault); color: var(--foreground) }
.shell > header > nav > a:is(:hover, [aria-current]) { background: rgb(255 220 170 / .1) }
.account { display: flex; flex-wrap: wrap; align-items: center; gap: .5rem }
.account > a { display: flex; align-items: center; gap: .5rem; color: inherit; text-decoration: none }
.stats { margin-block-end: 1.75rem }
.list > li { column-gap: .75rem }
.short-form { max-width: 30rem }

/* Signing in */
.welcome { display: grid; place-items: center; min-height: 100dvh; padding: 1rem; background: radial-gradient(circle at 50% 30%, #5a3b1f, var(--vault) 70%) }
.sign-in { width: 100%; max-width: 24rem; margin-inline: auto }
.sign-in hgroup { text-align: center; justify-items: center }
.sign-in .logo { width: 3.5rem; height: 3.5rem; margin-inline: auto }
.signed-out { visibility: hidden }
.sign-in-again { width: 26rem; border: 0; background: none; box-shadow: none }
.sign-in-again[open] { display: grid; gap: 1rem }
.sign-in-again > .row { order: -1 }
.sign-in-again::backdrop { background: var(--background) }

/* Cards, for recipes and batches */
.cards { display: grid; grid-template-columns: repeat(auto-fill, minmax(min(100%, 20rem), 1fr)); gap: 1rem; padding: 0; list-style: none }
.cards .card { display: flex; flex-direction: column; gap: .875rem; margin: 0 }
.cards .card > * { margin-block: 0 }
.cards header { display: flex; align-items: baseline; justify-content: space-between; gap: .75rem }
.cards h2 { margin: 0; font-family: var(--font-heading); font-size: 1.25rem; min-width: 0; overflow-wrap: anywhere }
.cards .card > footer { margin-top: auto }
.cards .retired { background: var(--muted) }
.linked { position: relative }
.linked:hover { border-color: var(--primary) }
.linked h2 a { color: inherit; text-decoration: none }
.linked h2 a::after { content: ""; position: absolute; inset: 0 }

/* Recipes */
.method { display: grid; gap: .625rem }
.method dt { font-size: inherit; font-weight: 600; color: var(--foreground) }
.method dd { margin: 0; color: var(--muted-foreground) }
.method > div { padding-inline-start: .75rem; border-inline-start: 3px solid var(--tone, var(--border)) }
.editor { max-width: 46rem }
.fields { display: grid; grid-template-columns: repeat(auto-fit, minmax(9rem, 1fr)); gap: 1rem; align-items: start }
.fields.week { grid-template-columns: repeat(auto-fit, minmax(5rem, 1fr)); gap: .75rem }
.editor fieldset { margin-block-start: .5rem }
.editor legend { font-size: 1.05rem; font-weight: 600 }
legend .swatch { margin-inline-end: .5rem }

/* Batches */
.phase-drying { --tone: var(--drying) }
.phase-ripening { --tone: var(--ripening) }
.phase-expected { --tone: var(--labor) }
.phase:is(.phase-drying, .phase-ripening, .phase-expected) { background: color-mix(in srgb, var(--tone) 24%, var(--background)); color: var(--foreground) }
.phase:is(.phase-ready, .phase-cut_short) { background: var(--primary); color: var(--primary-foreground) }
.stay { display: grid; gap: .625rem }
.stay-bar { display: flex; gap: 3px; height: .625rem }
.stay-bar > span { flex-basis: 0; min-width: .625rem; border-radius: 1rem; overflow: hidden; background: color-mix(in srgb, var(--tone) 30%, transparent) }
.stay-bar > span > span { display: block; height: 100%; background: var(--tone) }
.stay-dates { display: grid; grid-template-columns: max-content max-content; gap: .125rem .75rem; margin: 0 }
.stay-dates > div { display: grid; grid-template-columns: subgrid; grid-column: span 2; align-items: baseline }
.stay-dates .swatch { margin-inline-end: .35em }
.stay-dates > :last-child .swatch { box-shadow: inset 0 0 0 1px currentColor }
.stay-dates dt { font-size: .8rem; color: var(--muted-foreground) }
.stay-dates dd { margin: 0; font-weight: 500 }
.batch-columns { --column-width: 18rem }
.note { white-space: pre-wrap; overflow-wrap: anywhere }

/* A month */
.month { display: grid; gap: .5rem }
.month-bar { display: flex; align-items: center; gap: .25rem }
.month-bar h2 { margin: 0; margin-inline-end: auto }
.month-days { display: grid; grid-template-columns: repeat(7, minmax(0, 1fr)); gap: 4px }
.month-days > div { display: grid; min-width: 0 }
.weekday { padding-block: .25rem; font-size: .8rem; text-align: center; color: var(--muted-foreground) }
.legend { display: flex; flex-wrap: wrap; gap: .25rem 1.25rem; font-size: .875rem; color: var(--muted-foreground) }
.legend > span { display: inline-flex; align-items: center; gap: .4rem }

/* Booking */
.choices { display: grid; grid-template-columns: repeat(auto-fill, minmax(10rem, 1fr)); gap: .5rem; max-width: 62rem }
.choices button { border: 1px solid var(--border); background: var(--card); display: grid; justify-items: start; justify-content: start; gap: .125rem; height: auto; padding: .625rem .875rem; text-align: start; white-space: normal }
.choices small { color: var(--muted-foreground); font-weight: 400 }
.choices [aria-pressed=true] { background: color-mix(in srgb, var(--primary) 10%, var(--card)); border-color: var(--primary); box-shadow: inset 0 0 0 1px var(--primary) }
.booking { display: grid; gap: 1.25rem 2.5rem; align-items: start; max-width: 62rem; margin-block-start: 1.75rem }
@media (min-width: 64rem) {
  .booking { grid-template-columns: 1fr 1.1fr; grid-template-rows: auto 1fr }
  .booking .request { grid-row: span 2 }
  .booking > :not(.request) { grid-column: 2 }
}
.picker .month-days button { display: grid; place-items: center; width: 100%; min-height: 2.4rem; border-radius: var(--radius); text-align: center }
.picker .month-days button:disabled { opacity: .35 }
.picker .month-days .fits { background: color-mix(in srgb, var(--ripening) 22%, transparent); font-weight: 600 }
.picker .month-days .full { color: var(--muted-foreground); text-decoration: line-through }
.picker .month-days .closed { color: var(--muted-foreground); background: var(--hatching) }
.swatch.hatched { width: 1em; height: 1em; border: 1px solid var(--border); border-radius: 3px; background: var(--hatching) }
.picker .month-days [aria-pressed=true] { outline: 2px solid var(--primary); outline-offset: -2px }
.verdict { display: grid; gap: .625rem; padding: 1rem; border-radius: var(--radius); background: color-mix(in srgb, var(--tone, var(--muted)) 12%, transparent) }
.verdict.good { --tone: var(--ripening) }
.verdict.bad { --tone: var(--drying); border: 1px solid var(--tone) }
.verdict button { border: 1px solid var(--border); background: var(--card) }

/* Work lists */
.day-buttons input { width: auto }
.progress { display: grid; grid-template-columns: repeat(3, auto); margin-block-end: 0 }
@media (max-width: 40rem) { .progress dd { font-size: 1.2rem } }
.rooms { --column-width: 22rem; align-items: start }
.jobs > header { display: flex; align-items: baseline; justify-content: space-between; gap: 1rem }
.jobs h2 { display: flex; align-items: center; gap: .5rem }
.job { flex-wrap: nowrap; break-inside: avoid }
.job input { width: 1.5rem; height: 1.5rem; flex: none }
.job strong { display: flex; align-items: center; gap: .4rem; font-weight: 600 }
.job strong svg { color: var(--muted-foreground); flex: none }
.job q { display: block; font-size: .875rem }
.job.done strong { color: var(--muted-foreground); text-decoration: line-through }
.backlog { display: flex; flex-wrap: wrap; gap: .25rem 1rem; max-width: none; margin-block-end: 1.5rem }
.day-off { max-width: none; margin-block-end: 1.5rem }
@media print { .screen-only, .shell > header { display: none } }

/* The calendar */
.day { display: grid; align-content: start; gap: 2px; padding: .4rem .5rem .5rem; border: 1px solid var(--border); border-radius: var(--radius); background: var(--card); color: inherit; text-decoration: none }
.day:hover { border-color: var(--primary) }
.day[aria-current] { border-color: var(--primary); box-shadow: inset 0 0 0 1px var(--primary) }
.day.closed { border-style: dashed; background: var(--muted) }
.day.past { background: var(--muted); border-color: transparent; color: var(--muted-foreground) }
.day > strong { font-size: .72rem; text-align: center }
.day-title { display: flex; align-items: baseline; justify-content: space-between; gap: .4rem; min-width: 0 }
.day-title small { overflow: hidden; text-overflow: ellipsis; white-space: nowrap; font-size: .72rem; color: var(--primary-text) }
.meter { display: grid; grid-template-columns: 1fr 4.6em; align-items: center; gap: .25rem; font-size: .72rem; line-height: 1.3 }
.track { height: .4rem; border-radius: 1rem; overflow: hidden; background: color-mix(in srgb, var(--tone) 20%, transparent) }
.past .track { width: .4rem; background: var(--tone) }
.track > span { display: block; height: 100%; background: var(--tone) }
.figure { text-align: end; font-variant-numeric: tabular-nums; white-space: nowrap }
.figure > span { color: var(--muted-foreground) }
.tight .figure { font-weight: 700; color: var(--destructive) }
@media (max-width: 68rem) {
  .day { padding: .25rem .25rem .4rem; gap: 3px }
  .meter { grid-template-columns: 1fr }
  .figure, .legend > .tight { display: none }
}

.timeline { display: grid }
.lane { display: grid; grid-template-columns: 15rem minmax(0, 1fr); color: inherit; text-decoration: none }
a.lane { border-top: 1px solid var(--border) }
a.lane:hover { background: var(--muted) }
.lane-name { display: grid; padding-block: .3rem; padding-inline-end: .5rem; font-weight: 500; line-height: 1.3 }
.lane-name small { font-weight: 400; color: var(--muted-foreground) }
.lane-days { display: grid; grid-auto-flow: column; grid-auto-columns: minmax(0, 1fr); text-align: center }
.lane-days > small { font-size: .72rem; color: var(--muted-foreground) }
.lane-days > span { display: grid; align-items: center }
.lane-days > span::before { content: ""; height: .75rem; background: var(--tone, none) }
.lane-days > .today { background: color-mix(in srgb, var(--primary) 12%, transparent) }
@media (max-width: 68rem) {
  .lane { grid-template-columns: minmax(0, 1fr); padding-block-end: .4rem }
  .lane-days > span.today { background: none }
  .lane-days > small:not(.today, :nth-child(5n)) { visibility: hidden }
}

/* A batch's diary */
.diary-day { display: grid; align-content: space-between; min-height: 3.4rem; padding: .2rem .35rem .3rem; border-radius: var(--radius); background: color-mix(in srgb, var(--tone, transparent) 18%, transparent) }
.diary-day[aria-current] { box-shadow: inset 0 0 0 2px var(--primary) }
.diary-day small { color: var(--muted-foreground) }
.chores { display: flex; flex-wrap: wrap; gap: 2px }
.chore { display: grid; place-items: center; width: 1.4rem; height: 1.4rem; border-radius: 50%; color: var(--foreground) }
.chore svg { width: .9rem; height: .9rem }
.chore.done { background: var(--foreground); color: var(--background) }

/* A new cellar's checklist */
.step > svg { width: 1.5rem; height: 1.5rem; color: var(--muted-foreground) }
.step.done > svg { color: var(--ripening) }
