// Keeps track of which requests are leaving the gate as the hours go by, so that a long file isn't
// searched again for each hour.
import ./hours { Hour }
import ./requests { Release }
import ./sharing { Ask }

// Its lists hold positions in `releases`.
pub type Roster {
  pub readonly releases: [Release],
  // The number of the hour that it has got to, which is -1 at first.
  pub readonly reached: Int = -1,
  pub readonly leaving: List<Size> = [],
  // The soonest is last.
  waiting: List<Size>,
}
  // `leaving` has just the hour's requests, once each and in line order.
  claim are_rising(@leaving) and every i in @leaving { i < @releases.size }
  claim every i in 0..@releases.size {
    @leaving.has(i) == (@releases[i].from.number <= @reached < @releases[i].until.number)
  }
  claim are_queued(@waiting, @releases)
  claim every i in 0..@releases.size { @waiting.has(i) == (@releases[i].from.number > @reached) }

spec fn are_rising(positions: [Size]) -> Bool {
  every k in 0..positions.size {
    every j in 0..k { positions[j] < positions[k] }
  }
}

spec fn are_queued(positions: [Size], releases: [Release]) -> Bool {
  (every i in positions { i < releases.size }) and every k in 0..positions.size {
    every j in 0..k {
      positions[j] != positions[k] and releases[positions[j]].from >= releases[positions[k]].from
    }
  }
}

pub fn Roster.new(releases: [Release]) -> Roster {
  claim result.releases == releases and result.reached == -1

  var waiting: List<Size> = List.filled_by(releases.size, i => i)
  waiting.sort_by_int(i => -releases[i].from.number)
  Roster { releases, waiting }
}

pub fn Roster.move_to(edit self, hour: Hour) {
  require hour.number >= @reached

  claim @reached == hour.number and @releases == old @releases

  while @waiting.last() is some(next) and @releases[next].from <= hour {
    invariant every i in 0..@releases.size {
      if @waiting.has(i) {
        (old @waiting).has(i) and not @leaving.has(i)
      } else {
        @releases[i].from <= hour and (@leaving.has(i) or @releases[i].until <= hour)
      }
    }

    insert_in_order(edit @leaving, next)
    _ = @waiting.pop()
  }

  @leaving.retain(i => hour < @releases[i].until)
  @reached = hour.number
}

fn insert_in_order(edit positions: List<Size>, added: Size) {
  proved require are_rising(positions) and not positions.has(added)

  claim are_rising(positions)
  claim every i: Size { positions.has(i) == (i == added or (old positions).has(i)) }

  positions.insert(positions.partition_point(i => i < added), added)
}

pub fn Roster.asks(self) -> List<Ask> {
  @leaving.map(i => Ask { priority: @releases[i].priority, units: @releases[i].flow })
}
