// The plan, which is saved in the browser, and the product that's selected.
import storage
import ./rules/season { play }
import ./sample { sample_plan }

live saved = storage.slot("plan", sample_plan())

var selected_id: Int? = 1

pub live plan = @saved.value
pub live season = play(@plan)
pub live selected = @season.runs.first_where(run => run.product.id == @selected_id)

pub fn select(id: Int?) { @selected_id = id }
