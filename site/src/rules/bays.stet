// How the shelf looks on the first morning of a week, once the delivery has been put out.
import ./season { Run, Season }

// Facings side by side that one product holds, with the number of units in each. A facing that
// nothing holds is a bay of its own.
pub data Bay { key first_facing: Int, holder: Run?, units: List<Int> }

pub fn bays_in(season: Season, week: Int) -> List<Bay> {
  var bays = List<Bay>()
  for facing in 1..=season.shelf.facings {
    holder: read Run? = season.runs.first_where(run => run.holds(facing, week))
    units = if holder is some(run) { units_in(run, facing, week) } else { 0 }
    if holder is some(run) and bays.last()?.holder?.product.id == run.product.id {
      bays[bays.size - 1].units.push(units)
    } else {
      bays.push(Bay { first_facing: facing, holder, units: [units] })
    }
  }

  bays
}

// A product fills its facings one after another. What doesn't fit stays in the back room.
fn units_in(run: Run, facing: Int, week: Int) -> Int {
  var units = run.stock_in(week)
  for earlier in run.product.block.first_facing..facing {
    if run.holds(earlier, week) { units -= run.room.depth }
  }

  units.clamp(0, run.room.depth)
}

// The products that are short of facings in a week, each with the number that it's waiting for.
pub fn waiting_in(season: Season, week: Int) -> List<(Run, Int)> {
  season.runs.filter_map(run => {
    lacking = run.product.block.width() - (try run.ledger.entry_for(week)).facings
    if lacking > 0 { some((run, lacking)) } else { none }
  })
}
