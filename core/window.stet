// A full window, as it stands against the budget. It's all that a choice needs to know of the
// frames.

import ./ledger { Ledger, Room, spares_of }
import ./monitor { Measurement }

// Both lists have an item for each lane. `headroom` is how much of a lane's spare time to keep
// free.
pub type Window {
  pub readonly measurements: List<Measurement>,
  pub readonly rooms: List<Room>,
  pub readonly headroom: Duration,
}
  claim @rooms.size == @measurements.size and @headroom >= 0s
  claim every at, room in @rooms { room.lane.at == at }

pub fn Window.new(
  take measurements: List<Measurement>,
  budget: Duration,
  headroom: Duration,
  ledger: Ledger,
) -> Window {
  proved require headroom >= 0s
  claim result.measurements == measurements and result.headroom == headroom
  claim result.spares() == spares_in(measurements, budget)

  rooms = List.filled_by(measurements.size, at => {
    Room { lane: ledger.lane(at, measurements[at].typical), spare: budget - measurements[at].high }
  })

  Window { measurements, rooms, headroom }
}

pub spec fn Window.spares(self) -> [Duration] { spares_of(@rooms) }

// Each lane's time to spare, which is below zero if it's late.
pub spec fn spares_in(measurements: [Measurement], budget: Duration) -> [Duration] {
  measurements.map(measurement => budget - measurement.high)
}
