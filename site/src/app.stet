// A calendar for a shelf of limited-edition snacks, whose leftovers linger into the next launch.
import ./calendar/calendar { Calendar }

view Page() {
  <div class="page">
    <header class="masthead">
      <hgroup>
        <h1>"Limited Editions"</h1>
        <p>"New snacks every week, on a shelf that never grows."</p>
      </hgroup>
    </header>
    <main>
      <section class="panel" aria-label="Calendar"><Calendar/></section>
    </main>
  </div>
}
