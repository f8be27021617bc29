// The first screen sends each person on to theirs. A new cellar's master gets a checklist instead.
import icons { Icon }
import router
import ../../src/account
import ../../src/opening { Checklist }
import ./layout { Shell }

view HomeScreen() at "/" in Shell {
  live me = await Server.account.me()
  live checklist = await Server.opening.checklist()

  task go_on {
    run while @checklist is none

    if @me.role is :farmer { router.replace("/batches") } else { router.replace("/work") }
  }

  if @checklist is some(checklist) { <Welcome checklist={checklist}/> }
}

view Welcome(checklist: Checklist) {
  <header>
    <hgroup>
      <h1>"Welcome to your cellar"</h1>
      <p>"Farmers can book as soon as these three things are done."</p>
    </hgroup>
  </header>
  <ul class="list editor">
    <Step is_done={checklist.has_capacity} href="/cellar" title="Set the capacity">
      "The places in each room, and the staff's minutes on each day of the week."
    </Step>
    <Step is_done={checklist.has_recipe} href="/recipes/new" title="Write a recipe">
      "The days in each room, and how often the wheels are turned and washed."
    </Step>
    <Step is_done={checklist.has_farm} href="/people" title="Invite a farm">
      "They get a link by email, and see only their own batches."
    </Step>
  </ul>
}

view Step(is_done: Bool, href: Href, title: Str, children: view()) {
  <li class="step" class.done={is_done}>
    <Icon name={if is_done { icons.circle_check } else { icons.circle }}/>
    <div><a href={href}>{title}</a><small>children()</small></div>
    if is_done { <span class="badge success">"Done"</span> }
  </li>
}
