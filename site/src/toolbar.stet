// The buttons at the top of the page.
import icons { Icon }
import uploads
import widgets/menus
import ./commands
import ./files
import ./help { Help }
import ./rules/plan { Plan }
import ./sample { sample_plan }
import ./settings { Settings }
import ./store
import ./unreadable { UnreadablePlans }

pub view Toolbar() {
  var shows_help = false

  <div class="row end toolbar">
    <button
      class="ghost icon"
      aria-label="Undo"
      data-tip="Undo"
      disabled={not store.can_undo}
      on.click={store.undo_step()}
    >
      <Icon name={icons.undo_2}/>
    </button>
    <button
      class="ghost icon"
      aria-label="Redo"
      data-tip="Redo"
      disabled={not store.can_redo}
      on.click={store.redo_step()}
    >
      <Icon name={icons.redo_2}/>
    </button>
    <button
      class="ghost icon"
      aria-label="How it works"
      data-tip="How it works"
      on.click={@shows_help = true}
    >
      <Icon name={icons.circle_question_mark}/>
    </button>
    <uploads.FileButton
      class="ghost icon"
      aria-label="Open a saved plan"
      data-tip="Open a saved plan"
      accept=".json"
      multiple={false}
      on.files={for file in value { files.open_plan(file) }}
    >
      <Icon name={icons.folder_open}/>
    </uploads.FileButton>
    <PlanMenu/>
    <button class="primary" on.click={commands.add_product()}>
      <Icon name={icons.plus}/>"Add product"
    </button>
  </div>
  if @shows_help { <Help on.close={@shows_help = false}/> }
}

view PlanMenu() {
  var shows_settings = false

  <menus.Menu class="ghost">
    view label() { "Plan" <Icon name={icons.chevron_down}/> }
    <menus.MenuItem on.click={@shows_settings = true}>"Shelf and season…"</menus.MenuItem>
    <menus.MenuItem on.click={files.download_orders()}>"Download the orders as CSV"</menus.MenuItem>
    <menus.MenuItem on.click={files.save_plan()}>"Save the plan as a file"</menus.MenuItem>
    <UnreadablePlans/>
    <hr/>
    <menus.MenuItem on.click={commands.replace_plan(Plan(store.plan.shelf), "Emptied the shelf.")}>
      "Start an empty shelf"
    </menus.MenuItem>
    <menus.MenuItem on.click={commands.replace_plan(sample_plan(), "Loaded the sample.")}>
      "Load the sample season"
    </menus.MenuItem>
  </menus.Menu>
  if @shows_settings {
    <Settings shelf={store.plan.shelf} on.close={@shows_settings = false}/>
  }
}
