// What a new cellar still needs before farmers can book.
import server/backend { User }
import ./access
import ./state { database }

pub data Checklist { has_capacity: Bool, has_recipe: Bool, has_farm: Bool }

// Gives none once it's all done, and to anyone but the master.
export query checklist(user: User) -> Checklist? {
  if not access.is_master(user.role) { return none }

  db = database.state()
  has_shelves = db.capacity.drying > 0 or db.capacity.ripening > 0
  has_capacity = has_shelves and db.capacity.week.any(minutes => minutes > 0)
  has_recipe = db.recipes.size() > 0
  has_farm = database.members().list().items.any(member => access.is_active_farm(member))
  if has_capacity and has_recipe and has_farm { return none }
  Checklist { has_capacity, has_recipe, has_farm }
}
