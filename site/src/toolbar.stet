// The buttons at the top of the page.
import icons { Icon }
import ./commands
import ./store

pub view Toolbar() {
  <div class="row end">
    <button
      class="ghost icon"
      aria-label="Undo"
      data-tip="Undo"
      disabled={not store.can_undo}
      on.click={store.undo_step()}
    >
      <Icon name={icons.undo_2}/>
    </button>
    <button
      class="ghost icon"
      aria-label="Redo"
      data-tip="Redo"
      disabled={not store.can_redo}
      on.click={store.redo_step()}
    >
      <Icon name={icons.redo_2}/>
    </button>
    <button class="primary" on.click={commands.add_product()}>
      <Icon name={icons.plus}/>"Add product"
    </button>
  </div>
}
