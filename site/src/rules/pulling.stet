// Taking a product's last few units off the shelf, to make way for the next launch.
import ./range { Range }

pub const pull_limit_range = Range { least: 0, most: 999 }

// Leftovers of up to this many units are pulled, so a limit of 0 pulls nothing.
pub type PullLimit = Int where pull_limit_range.least <= it <= pull_limit_range.most

// The shelf's limit applies to a product from the week before its next launch.
pub fn limit_in(week: Int, next_launch: Int?, limit: PullLimit) -> PullLimit {
  if next_launch is some(launch) and week + 1 >= launch { limit } else { 0 }
}

// What's left at the end of a week is pulled whole, or not at all.
pub fn units_pulled(left: Int, limit: PullLimit) -> Size {
  if 0 < left <= limit { left } else { 0 }
}
