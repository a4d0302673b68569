// The calendar, with weeks along the top and the shelf's width down the side.
import icons { Icon }
import locale
import ../rules/plan { Shelf }
import ../shelf/playback
import ../store
import ./dragging
import ./pieces { CollisionMark, ProductBlock, RefusedPlace, SuggestionFlag, Tail }

// In pixels. A calendar that has to scroll has weeks of just this width.
const least_week_width = 46

pub view Calendar() {
  live season = store.shown_season
  live shelf = @season.shelf

  // The last two closed weeks stay in sight before this one. Scrolling its heading into view would
  // hide the weeks to come, and could move the whole page.
  task scroll_to_this_week {
    restart on playback.openings

    await next_draw()
    Window.scroll("calendar", max(store.plan.closed - 2, 0) * least_week_width, 0)
  }

  <div id="calendar" class="scroller" style.--least-week="{least_week_width}px">
    <div class="calendar" style.--weeks={@shelf.weeks} style.--facings={@shelf.facings}>
      <WeekHeadings shelf={@shelf} closed={@season.closed}/>
      <div class="facings" aria-hidden="true">
        for facing in 1..=@shelf.facings { <span>"{facing}"</span> }
      </div>
      <div
        id="board"
        role="group"
        aria-label="Shelf calendar"
        tabindex="-1"
        on.pointerdown={if event.target_is_self { dragging.press_empty_space(event) }}
        on.pointermove={dragging.follow(event)}
        on.pointerup={dragging.release(event)}
        on.pointercancel={dragging.cancel()}
        on.keydown.escape={dragging.cancel()}
      >
        <div class="cursor" style.--week={playback.week}></div>
        if @season.closed > 0 { <div class="past" style.--closed={@season.closed}></div> }
        if store.plan.this_week() is some(week) { <div class="now" style.--week={week}></div> }
        if @season.runs.is_empty() {
          <p class="invitation">
            "The shelf is empty. Drag out a block here, or press Add product."
          </p>
        }
        // The order is by id, so that a block keeps the focus when it moves past another.
        for run in @season.runs.sorted_by(run => run.product.id) key run.product.id {
          <ProductBlock run={run}/>
          <Tail run={run}/>
        }
        for i, collision in @season.collisions() key i { <CollisionMark collision={collision}/> }
        if dragging.refused_block is some(block) { <RefusedPlace block={block}/> }
        if not store.is_previewing { <SuggestionFlag/> }
      </div>
    </div>
  </div>
}

view WeekHeadings(shelf: Shelf, closed: Int) {
  <span class="corner" aria-hidden="true">"Week"</span>
  <div class="weeks">
    for week in 1..=shelf.weeks {
      <button
        class="week plain"
        class.closed={week <= closed}
        aria-label="Show the shelf in week {week}"
        aria-description={if week <= closed { some("Closed") } else { none }}
        aria-current={if week == closed + 1 { some("date") } else { none }}
        aria-pressed={week == playback.week}
        on.click={playback.go_to(week)}
      >
        <b>
          if week <= closed { <Icon name={icons.lock}/> } "{week}"
        </b>
        <small>{locale.date(shelf.first_day_of(week), :month_and_day)}</small>
      </button>
    }
  </div>
}
