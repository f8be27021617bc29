// What a new cellar still needs before farmers can book.
import server/backend { User }
import ./access
import ./state { database }
import ../share/limits

pub data Checklist { has_capacity: Bool, has_recipe: Bool, has_farm: Bool }

// Gives none once it's all done, and to anyone but the master.
export query checklist(user: User) -> Checklist? {
  if not access.is_master(user.role) { return none }

  db = database.state()
  has_capacity = db.capacity != limits.no_capacity
  has_recipe = db.recipes.size() > 0
  has_farm = database.members().list().items.any(member => access.is_active_farm(member))
  if has_capacity and has_recipe and has_farm { return none }
  Checklist { has_capacity, has_recipe, has_farm }
}
