// Finds the priority that an overrun has to be taken from.
import ./hours { Hour }
import ./requests { Cutoff, Release, most_junior }
import ./river { Flow }
import ./smoothing { Reach, smooth }

// The requests that compete for the pending hours, which begin at `from`.
pub data Ranking { releases: [Release], from: Hour }

// The demand if every request that's junior to `cutoff` is left out.
fn Ranking.demand(self, reach: Reach, cutoff: Cutoff) -> List<Flow> {
  requests.demand(@releases, reach.limits.minimum_flow, @from, reach.count, cutoff) catch _ {
    panic("the whole demand has been found to fit")
  }
}

// `demand` is that of one priority and its seniors, and `senior` is that of the seniors alone.
pub data Tier { senior: List<Flow>, demand: List<Flow> }

// Returns the most senior tier that needs more than `total` units, ramps and all, or else the last.
pub fn Ranking.tier_to_cut(self, reach: Reach, total: Int) -> Tier {
  var met: Cutoff = 0, short: Cutoff = most_junior
  while short - met > 1 {
    middle = (met + short) / 2
    if smooth(@demand(reach, middle), reach).sum() <= total { met = middle } else { short = middle }
  }

  Tier { senior: @demand(reach, met), demand: @demand(reach, short) }
}
