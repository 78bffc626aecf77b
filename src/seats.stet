// Limits a buoy's signed-in connections, so that one buoy can't fill the port. Each connection has
// a seat, and when a buoy's seats are all taken, a new one displaces the one that came first.
must only panic explicitly

import net
import tasks

const max_seats = 4
const displaced = tasks.Notify.new()

pub data Seat { id: Int, socket: net.ConnId }

// The seats of each buoy that has any, oldest first.
pub type Seating { by_buoy: Map<Text, List<Seat>> = Map(), last_id: Int = 0 }
  claim every _, seats in @by_buoy { seats.size <= 4 }

pub shared port Seats = Seating { sit, leave }
default Seats = Seating {}

spec fn Seating.seats_of(self, buoy: Text) -> [Seat] { @by_buoy.get(buoy) else [] }

// Returns the new seat's id.
pub fn Seating.sit(edit self, buoy: Text, socket: net.ConnId) -> Int {
  spec was = (old self).seats_of(buoy)
  claim identical(@seats_of(buoy), was.last_items(3) + [Seat { id: result, socket }])
  claim every other: Text {
    other == buoy or identical(@seats_of(other), (old self).seats_of(other))
  }

  // Only a fifth connection displaces one, and that's the same buoy's oldest.
  claim before displace(seat) { was.size == 4 and identical(seat, was[0]) }
  claim if was.size == 4 { displace called }

  @last_id += 1
  edit seats = @by_buoy.get_or_insert(buoy, [])
  if seats.size == max_seats { displace(seats.remove(0)) }
  seats.push(Seat { id: @last_id, socket })
  @last_id
}

fn displace(seat: Seat) {
  // Its own task can't be left to do this, since even a canceled one waits for a pull to be saved.
  Net.close(seat.socket)

  // This takes it out of the line for the buoy's turn, and it gets no turn for a buffered frame.
  displaced.derive(seat.id).wake_all()
}

pub fn Seating.leave(edit self, buoy: Text, id: Int) {
  claim identical(@seats_of(buoy), (old self).seats_of(buoy).filter(seat => seat.id != id))
  claim every other: Text {
    other == buoy or identical(@seats_of(other), (old self).seats_of(other))
  }

  edit seats = @by_buoy.get(buoy) else return
  seats.retain(seat => seat.id != id)
  if seats.is_empty() { _ = @by_buoy.swap_remove(buoy) }
}

// Gives the seat up however the connection ends.
unique type Occupant { buoy: Text, id: Int } cleanup Seats.leave(buoy, id)

// Runs a connection's work in one of the buoy's seats. If that's displaced, the socket is closed
// and the work is canceled.
pub fn while_seated<E>(buoy: Str, socket: net.ConnId, work: fn() fails E) {
  occupant = Occupant { buoy, id: Seats.sit(buoy, socket) }
  tasks.cancel_on_wake(displaced.derive(occupant.id), work)
}
