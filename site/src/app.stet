// A calendar for a shelf of limited-edition snacks, whose leftovers linger into the next launch.
import widgets/toasts
import widgets/tooltips
import ./calendar/calendar { Calendar }
import ./inspector/inspector { Inspector }
import ./toolbar { Toolbar }

view Page() {
  <div class="page">
    <header class="masthead">
      <hgroup>
        <h1>"Limited Editions"</h1>
        <p>"New snacks every week, on a shelf that never grows."</p>
      </hgroup>
      <Toolbar/>
    </header>
    <main>
      <section class="panel" aria-label="Calendar"><Calendar/></section>
      <Inspector/>
    </main>
    <toasts.ToastList/>
    <tooltips.Tooltips/>
  </div>
}
