// The dialog that explains the gestures, the forecast and the keys.
import widgets/dialog
import widgets/shortcuts
import ./commands { block_commands, page_commands }

pub view Help(on.close) {
  <dialog.Dialog class="help" aria-label="How it works" on.close={on.close()}>
    <h2 tabindex="-1" autofocus>"How it works"</h2>
    <div class="halves">
      <div>
        <h3>"Placing products"</h3>
        <p>
          "Drag across empty space to add a block. Drag a block to move it, its right edge to set the last order, and its top or bottom edge to set its width. On a touch screen, tap it first."
        </p>
        <h3>"The forecast"</h3>
        <ul>
          <li>
            "Each week up to the last order, the store gets the fewest whole cases that meet the week's sales and leave the facings full."
          </li>
          <li>
            "What's left after that is the tail. It sells as demand fades, oldest first, and is written off at the end of its shelf life."
          </li>
          <li>
            "A product keeps all of its facings until its last unit has gone. A launch has to wait for them, and loses that share of its sales."
          </li>
          <li>
            "From the week before the next launch, a product's last few units are pulled and written off, which frees its facings for the following week. Set how few under Plan, in Shelf and season."
          </li>
          <li>"A markdown starts in the week after the last order."</li>
          <li>
            "The suggested last order is the latest that clears before the next launch on any of the same facings. It's never before the first delivery."
          </li>
          <li>
            "Resolve all asks first if it would lower profit, make a new collision or leave a product undelivered."
          </li>
          <li>"Profit is the takings, less the cost of what's sold or written off."</li>
        </ul>
      </div>
      <div>
        <h3>"Closing weeks"</h3>
        <p>
          "Close each week with its real deliveries and sales, and after a last order its real markdown. What happened in it is then fixed, until you reopen it. A product's pace is what it sold against what was expected, over its last two closed weeks, leaving out any in which it ran short. Open weeks are forecast at that pace."
        </p>
        <h3>"Keys"</h3>
        <shortcuts.Sheet commands={page_commands}/>
        <h3>"Keys on a block"</h3>
        <shortcuts.Sheet commands={block_commands}/>
      </div>
    </div>
    <footer><button on.click={on.close()}>"Close"</button></footer>
  </dialog.Dialog>
}
