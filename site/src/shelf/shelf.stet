// A picture of the shelf in one week, as a shopper would see it.
import icons { Icon }
import locale
import ../rules/bays { Bay, bays_in, waiting_in }
import ../rules/season { Run }
import ../store
import ../words { units, yen }
import ./playback

pub view ShelfPicture() {
  live season = store.shown_season
  live week = playback.week
  live day = locale.date(@season.shelf.first_day_of(@week), :month_and_day)

  <div class="heading">
    <button
      class="icon small"
      aria-label={if playback.is_playing { "Pause" } else { "Play the season" }}
      on.click={playback.play_or_pause()}
    >
      <Icon name={if playback.is_playing { icons.pause } else { icons.play }}/>
    </button>
    <h2>"The shelf in week {@week}" <small>", on {@day}"</small></h2>
    <input
      type="range"
      aria-label="Week on show"
      min="1"
      max={@season.shelf.weeks}
      value={@week}
      on.input={playback.go_to(value)}
    />
  </div>
  <div class="scroller">
    <div class="shelf" style.--facings={@season.shelf.facings}>
      for bay in bays_in(@season, @week) {
        if bay.holder is some(run) {
          <HeldBay bay={bay} run={run} week={@week}/>
        } else {
          <div class="bay"></div>
        }
      }
    </div>
  </div>
  <p class="waiting">
    for (run, lacking) in waiting_in(@season, @week) key run.product.id {
      <span>
        "{run.product.flavor.emoji} {run.product.name} is waiting for {lacking.with_noun("facing", "facings")}."
      </span>
    }
  </p>
}

view HeldBay(bay: Bay, run: Run, week: Int) {
  live product = run.product
  live markdown = @product.markdown_in(week)

  <button
    class="bay plain flavored"
    style.--hue={@product.flavor.hue}
    style.--width={bay.units.size}
    aria-label="{@product.name}: {units(run.stock_in(week))} at {yen(@product.price_in(week))}"
    data-tip={@product.name}
    on.click={store.select(@product.id)}
  >
    <span class="packets">
      for i, count in bay.units key i {
        <span class="facing" class.bare={count == 0}>
          // Up to three packets stand for how full the facing is.
          for layer in reverse 0..(count * 3).ceil_div(run.room.depth) {
            <span class="packet" style.--layer={layer}>
              <span class="emblem">{@product.flavor.emoji}</span>
            </span>
          }
        </span>
      }
    </span>
    if week == @product.block.launch { <span class="flash new">"NEW"</span> }
    if @markdown > 0 { <span class="flash sticker">"−{@markdown}%"</span> }
    <span class="tag">
      <b>{yen(@product.price_in(week))}</b>
      <span>"{run.stock_in(week).with_commas()} in stock"</span>
    </span>
  </button>
}
