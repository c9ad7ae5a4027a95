// A simulated position receiver, and the noisy wire that it writes to.

import random
import wiresort { Body, Correction, Message, Offset, Position, Tick }
import ./tour

pub const ticks_per_second = 10
const speed_cm_per_s = 800

pub type Receiver {
  rng: random.Rng,
  damage_rate: F64,
  pub readonly tick: Tick = 0,
  pub readonly wire: List<u8> = [],
  sent: List<Sent> = [],
}

// A frame as it was before any damage, and where on the wire it began.
data Sent { frame: List<u8>, start: Size }

// This looks at the wire itself, since static can happen to restore the end of a cut frame.
pub fn Receiver.intact_messages(self) -> Int {
  @sent.count(sent => @wire[sent.start..].starts_with(sent.frame))
}

// Returns a receiver that has been on the whole tour. The rate is each frame's chance of damage.
pub fn after_tour(seed: Int, damage_rate: F64) -> Receiver {
  var receiver = Receiver { rng: random.new(seed), damage_rate }, east_cm = 0, north_cm = 0
  for stop in tour.stops {
    leg_cm = stop.distance_cm(east_cm, north_cm).to_int() else panic("the stops are on the grid")
    for ticks_left in reverse 1..=leg_cm * ticks_per_second / speed_cm_per_s {
      east_cm += (stop.east_cm - east_cm) / ticks_left
      north_cm += (stop.north_cm - north_cm) / ticks_left
      receiver.report(east_cm, north_cm)
    }
  }

  receiver
}

// Sends one tick's messages. The measurement is a few meters out, and the correction undoes that.
fn Receiver.report(edit self, east_cm: Int, north_cm: Int) {
  offset = Offset { east_cm: i16(@rng.between(-400, 400)), north_cm: i16(@rng.between(-400, 400)) }
  measured = Position {
    east_cm: i32(east_cm - offset.east_cm),
    north_cm: i32(north_cm - offset.north_cm),
    speed_cm_per_s,
  }

  quality = "SAT,{@rng.between(5, 12)},{@rng.between(80, 400)}"
  station_data = @rng.bytes(@rng.below(200))
  @send(:position(measured))
  @send(:sentence(quality))
  @send(:correction(Correction { offset, station_data }))
  if @tick % ticks_per_second == 0 { @send(:sentence("LOG,antenna #2 at 97%, $0 owed")) }
  @tick += 1
}

fn Receiver.send(edit self, body: Body) {
  var frame = wiresort.encode(Message { tick: @tick, body })
  @sent.push(Sent { frame, start: @wire.size })
  if @rng.chance(@damage_rate) { damage(edit frame, edit @rng) }
  @wire.extend(frame)
}

// Flips a bit, cuts the frame short, or drowns it in a burst of static.
fn damage(edit frame: List<u8>, edit rng: random.Rng) {
  at = rng.below(frame.size)
  match rng.below(3) {
    0 => frame[at] ^= u8(1) << rng.below(8)
    1 => frame.truncate(at)
    else => frame = rng.bytes(frame.size)
  }
}
