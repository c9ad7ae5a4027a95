// The commentary box on a sightseeing bus. It reads a noisy wire, and plays each stop's story when
// a fix says that the stop is near.

import wiresort { Event, Sorter }
import ./receiver
import ./tour { Stop }

const near_cm = 5000.0
const bytes_per_read = 64

fn play_if_near(event: Event, edit unplayed: List<Stop>) {
  :fix(fix) = event else return
  near = unplayed.find_where(stop => stop.distance_cm(fix.east_cm(), fix.north_cm()) <= near_cm)
  stop = unplayed.remove(near else return)
  seconds = Int(fix.tick) / receiver.ticks_per_second
  Console.print("{seconds / 60}:{(seconds % 60).zero_pad(2)}  {stop.name}. {stop.story}")
}

fn main() {
  sent = receiver.after_tour(seed: 1, damage_rate: 0.1)

  var sorter = Sorter.new(), unplayed = copy tour.stops
  for chunk in sent.wire.chunks(bytes_per_read) {
    sorter.push(chunk, event => play_if_near(event, edit unplayed))
  }

  sorter.flush(event => play_if_near(event, edit unplayed))

  counts = sorter.counts()
  Console.print("\n{sent.intact_messages()} messages crossed the wire intact.")
  Console.print("{counts.messages} were found, among {counts.false_starts} false starts.")
  Console.print(
    "{sent.wire.size} bytes = {counts.message_bytes} in messages + {counts.noise_bytes} of noise"
  )
}
