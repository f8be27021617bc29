// The master's screens for writing a recipe and for editing one.
import editing { Draft }
import router
import widgets/toasts
import ../../share/aging { Recipe, Room, Stage }
import ../../src/recipes
import ./layout { Field, Shell }

view NewRecipeScreen() at "/recipes/new" in Shell {
  var draft = Draft<Recipe>.blank().preset((edit new) => {
    new.method.drying.leeway.set(1)
    new.method.ripening.leeway.set(1)
    new.method.places.set(1)
    new.method.turn_seconds.set(20)
    new.method.wash_seconds.set(60)
  })

  <title>"New recipe"</title>
  <header><h1>"New recipe"</h1></header>
  <form
    class="editor"
    edits={edit @draft}
    key={1}
    on.submit={
      _ = await Server.recipes.add(form)
      router.push("/recipes")
    }
  >
    <RecipeFields recipe={edit @draft}/>
  </form>
}

view EditRecipeScreen(id: Text) at "/recipes/{id}/edit" in Shell {
  live entry = await Server.recipes.to_edit(id)
  var draft = Draft.of(@entry.recipe)

  <title>"Edit {@entry.recipe.name}"</title>
  <header>
    <hgroup>
      <h1>"Edit {@entry.recipe.name}"</h1>
      <p>"Changes apply to new bookings. Batches that are already accepted stay as they are."</p>
    </hgroup>
  </header>
  <form
    class="editor"
    edits={edit @draft}
    key={id}
    on.submit={
      await Server.recipes.update(id, form)
      toasts.show("The recipe is saved.", kind: :success)
      router.push("/recipes")
    }
  >
    <RecipeFields recipe={edit @draft}/>
  </form>
}

view RecipeFields(edit recipe: Draft<Recipe>) {
  <Field label="Name" value={edit @recipe.name} required autocomplete="off"/>
  <div><label>"Description" <textarea value={edit @recipe.description}></textarea></label></div>
  <StageFields room={:drying} stage={edit @recipe.method.drying}/>
  <StageFields room={:ripening} stage={edit @recipe.method.ripening}/>
  <fieldset class="tone-labor">
    <legend><span class="swatch"></span>"For each wheel"</legend>
    <div class="fields">
      <Field label="Shelf places" inputmode="numeric" value={edit @recipe.method.places}/>
      <Field label="Seconds to turn" inputmode="numeric" value={edit @recipe.method.turn_seconds}/>
      <Field label="Seconds to wash" inputmode="numeric" value={edit @recipe.method.wash_seconds}/>
    </div>
  </fieldset>
  <footer>
    <button type="button" on.click={router.push("/recipes")}>"Cancel"</button>
    <button class="primary">"Save recipe"</button>
  </footer>
}

view StageFields(room: Room, edit stage: Draft<Stage>) {
  <fieldset class="tone-{room.name}">
    <legend><span class="swatch"></span>{room.title}</legend>
    <div class="fields">
      <Field label="Days of {room.name}" inputmode="numeric" value={edit @stage.days}/>
      <Field
        label="Turn every … days"
        aria-label="Turn every … days of {room.name}"
        inputmode="numeric"
        placeholder="Never"
        value={edit @stage.turn_every}
      />
      <Field
        label="Wash every … days"
        aria-label="Wash every … days of {room.name}"
        inputmode="numeric"
        placeholder="Never"
        value={edit @stage.wash_every}
      />
      <Field
        label="Leeway in days"
        aria-label="Leeway in days of {room.name}"
        inputmode="numeric"
        value={edit @stage.leeway}
      />
    </div>
    <p class="muted">
      "Around a closed day, leeway lets care come early and the wheels leave late."
    </p>
  </fieldset>
}
