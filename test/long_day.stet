// Runs a whole day of tours, about 150 MB, through a sorter in a real build. A second sorter gets
// the same bytes, and a reset after each tour.

import random
import wiresort { Event, Sorter }
import ../demo/receiver

const tours = 230

fn note_run(event: Event, edit last_run: Int) {
  if event is :fix(fix) { last_run = fix.run }
}

fn main() {
  var sorter = Sorter.new(), rng = random.new(1), bytes = 0, intact = 0, last_run = 0
  var told = Sorter.new(), last_told_run = 0
  for seed in 0..tours {
    sent = receiver.after_tour(seed, damage_rate: F64(seed % 10) / 10.0)
    for chunk in sent.wire.chunks(1 + rng.below(1 << (seed % 13))) {
      sorter.push(chunk, event => note_run(event, edit last_run))
    }

    told.push(sent.wire, event => note_run(event, edit last_told_run))
    told.reset(event => note_run(event, edit last_told_run))
    bytes += sent.wire.size
    intact += sent.intact_messages()
  }

  sorter.flush(event => note_run(event, edit last_run))

  counts = sorter.counts()
  if counts.messages != intact { panic("found {counts.messages} of {intact} intact messages") }
  if counts.message_bytes + counts.noise_bytes != bytes { panic("the bytes don't add up") }

  // Each tour's ticks start at 0.
  if last_run != tours - 1 { panic("saw {last_run} restarts in {tours} tours") }

  if last_told_run != tours - 1 { panic("{tours} resets ended in run {last_told_run}") }
  if told.counts() != counts { panic("the resets changed the counts") }
  if told.late_messages() != 0 { panic("a message was late, in spite of the resets") }
}
