// A calendar for a shelf of limited-edition snacks, whose leftovers linger into the next launch.
import widgets/dialog
import widgets/shortcuts
import widgets/toasts
import widgets/tooltips
import ./calendar/calendar { Calendar }
import ./calendar/legend { Legend }
import ./collisions { Collisions }
import ./commands { page_commands, run_on_page }
import ./inspector/inspector { Inspector }
import ./resolve_all
import ./shelf/shelf { ShelfPicture }
import ./steady
import ./store
import ./tables { Tables }
import ./this_week { ThisWeek }
import ./toolbar { Toolbar }
import ./totals { Totals }

// All saving goes through one function, which first looks for another tab's work.
claim never uses Storage.set except [store.save]

// Resolve all applies a result only if it does no harm, or the person has agreed to that very one.
claim before resolve_all.apply(resolution) {
  not resolution.does_harm() or resolve_all.is_wanted(resolution) returned true
}

view Page() {
  var keys = shortcuts.Listener()

  <steady.Frame
    class="page"
    on.keydown={if @keys.press(event, page_commands) is some(command) { run_on_page(command) }}
  >
    <header class="masthead">
      <hgroup>
        <h1>"Limited Editions"</h1>
        <p>"New snacks every week, on a shelf that never grows."</p>
      </hgroup>
      <Totals/>
      <Toolbar/>
      if store.is_unreadable {
        <p class="alert warning" role="alert">
          "The plan saved in this browser couldn't be read, so this is the sample."
        </p>
      }
    </header>
    <main>
      <section class="panel" aria-label="Calendar">
        <ThisWeek/>
        <Collisions/>
        <Calendar/>
        <Legend/>
      </section>
      <Inspector/>
      <section class="panel" aria-label="Shelf"><ShelfPicture/></section>
      <section class="panel" aria-label="Numbers"><Tables/></section>
    </main>
    <dialog.ConfirmDialog/>
    <toasts.ToastList/>
    <tooltips.Tooltips/>
  </steady.Frame>
}
