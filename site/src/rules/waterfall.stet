// Lays out a bridge as a waterfall chart, in which each bar starts where the last one ended.
import ./bridge { Bridge }
import ./deal { Cents }

// Where a bar starts and ends, in percent of the axis.
pub data Bar { from: F64, to: F64 }

// `floor` is the sum at the foot of the axis. There's a bar in `legs` for each of the bridge's.
pub data Waterfall { floor: Cents, start: Bar, legs: List<Bar>, end: Bar }

pub fn Waterfall.new(bridge: Bridge) -> Waterfall {
  var levels: List<Cents> = [bridge.start]
  for at, leg in bridge.legs { levels.push(levels[at] + leg.cents) }

  axis = axis_for(levels)
  ground = max(axis.floor, 0)
  Waterfall {
    floor: axis.floor,
    start: axis.bar(ground, bridge.start),
    legs: List.filled_by(bridge.legs.size, at => axis.bar(levels[at], levels[at + 1])),
    end: axis.bar(ground, bridge.end),
  }
}

data Axis { floor: Cents, ceiling: Cents }

// A week's changes are small beside the whole forecast, so the axis starts a little below them, at
// a whole number of thousands. It only goes under zero if the running total does.
fn axis_for(levels: [Cents]) -> Axis {
  lowest = levels.min() else panic("there's always a start")
  ceiling = levels.max() else panic("there's always a start")
  if lowest == ceiling { return Axis { floor: 0, ceiling: max(ceiling, 1) } }
  if lowest < 0 { return Axis { floor: lowest, ceiling } }
  padded = max(lowest - (ceiling - lowest).ceil_div(2), 0)
  Axis { floor: padded - padded % 1_000_00, ceiling }
}

fn Axis.bar(self, from: Cents, to: Cents) -> Bar { Bar { from: @percent(from), to: @percent(to) } }

fn Axis.percent(self, cents: Cents) -> F64 { F64(cents - @floor) / F64(@ceiling - @floor) * 100.0 }
