// The recipe book.
import ../../src/recipes
import ./layout { Shell }

view RecipesScreen() at "/recipes" in Shell {
  live entries = await Server.recipes.list()

  <title>"Recipes"</title>
  <h1>"Recipes"</h1>
  if @entries.is_empty() { <p class="empty">"There are no recipes yet."</p> }
  <ul class="list">
    for entry in @entries { <li>{entry.recipe.name}</li> }
  </ul>
}
