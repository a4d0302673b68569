// The buttons that set an ending, among the choices and in the grid. They stay under the pointer,
// as steady.stet tells.
import ../rules/endings { Ending, ending_of, with_ending }
import ../rules/product { Product }
import ../rules/season { Run }
import ../steady
import ../store

// Pointing at it shows the ending on the calendar, and pressing it puts the ending in the plan.
pub view EndingButton(id: HtmlName, run: Run, ending: Ending, children: view(), ...button) {
  live changed = with_ending(run.product, ending)

  fn preview(product: Product?) {
    steady.keep_in_place(id)
    store.preview(product)
  }

  fn pick() {
    steady.keep_in_place(id)
    store.put(@changed)
  }

  <button
    id={id}
    class="plain"
    aria-pressed={@changed == run.product}
    on.pointerenter={if not event.touch { preview(@changed) }}
    on.pointerleave={preview(none)}
    on.click={pick()}
    ...
  >
    children()
  </button>
}

// A button for an offer that can change, or go, by being taken. It goes on offering what was
// pressed until the pointer or the focus leaves it, so that a second press doesn't pick another
// ending.
pub view HeldOffer(
  id: HtmlName,
  run: Run,
  offer: Ending?,
  offered: view(Ending),
  unavailable: view(),
  ...button,
) {
  var pressed: Ending? = none
  live shown = if @pressed == ending_of(run.product) { @pressed } else { offer }

  if @shown is some(ending) {
    <EndingButton
      id={id}
      run={run}
      ending={ending}
      on.click={@pressed = ending}
      on.mouseleave={@pressed = none}
      on.blur={@pressed = none}
      ...
    >
      offered(ending)
    </EndingButton>
  } else {
    unavailable()
  }
}
