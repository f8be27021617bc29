// The recipe book, which everyone reads and the master writes.
import ../../src/account
import ../../src/recipes { Entry }
import ../../src/roles { Role }
import ./layout { Shell }
import ./method_view { MethodSummary }

view RecipesScreen() at "/recipes" in Shell {
  live entries = await Server.recipes.list()
  live me = await Server.account.me()

  <title>"Recipes"</title>
  <header>
    <hgroup>
      <h1>"Recipes"</h1>
      <p>"How each cheese is aged. A batch keeps the recipe that it was accepted with."</p>
    </hgroup>
    if @me.role is :master {
      <a class="button primary" href="/recipes/new">"New recipe"</a>
    }
  </header>
  if @entries.is_empty() { <p class="empty">"There are no recipes yet."</p> }
  <ul class="cards">
    for entry in @entries { <RecipeCard entry={entry} role={@me.role}/> }
  </ul>
}

view RecipeCard(entry: Entry, role: Role) {
  live recipe = entry.recipe

  <li class="card" class.retired={not entry.is_offered}>
    <header>
      <h2>{@recipe.name}</h2>
      if entry.is_offered {
        <span class="badge">{@recipe.method.days().with_noun("day", "days")}</span>
      } else {
        <span class="badge warning">"Retired"</span>
      }
    </header>
    if not @recipe.description.is_blank() { <p>{@recipe.description}</p> }
    <MethodSummary method={@recipe.method}/>
    <footer class="row">
      if role is :farmer {
        <a class="button" href="/book?recipe={entry.id}" aria-label="Book {@recipe.name}">"Book"</a>
      }
      if role is :master { <MasterButtons entry={entry}/> }
    </footer>
  </li>
}

view MasterButtons(entry: Entry) {
  live verb = if entry.is_offered { "Retire" } else { "Offer" }

  <a class="button" href="/recipes/{entry.id}/edit" aria-label="Edit {entry.recipe.name}">"Edit"</a>
  <button
    class="ghost end"
    aria-label="{@verb} {entry.recipe.name}"
    on.click={await Server.recipes.set_offered(entry.id, not entry.is_offered)}
  >
    {@verb}
  </button>
}
