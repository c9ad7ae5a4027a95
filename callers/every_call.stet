// Makes every call that README.md describes, and makes them all again from their callbacks.

import io
import wiresort { Event, Grouper, Message, Scanner, Sorter, Spread }

fn use_a_sorter(wire: [u8], report: fn(Event)) {
  var sorter = Sorter.new(Spread.of(wire.size) else 20)
  sorter.push(wire, report)
  sorter.pause(report)
  sorter.flush(report)
  sorter.reset(report)
  Console.print("{sorter.counts()}, {sorter.held_bytes()} held")
  Console.print("{sorter.late_messages()} late, {sorter.dropped_parts()} dropped")
}

fn use_its_halves(wire: [u8], report: fn(Event)) {
  var scanner = Scanner.new(), grouper = Grouper.new(spread: 3)
  scanner.push(wire, found => group(found, edit grouper, report))
  scanner.flush(found => group(found, edit grouper, report))
  grouper.flush(fix => report(:fix(fix)))
  grouper.reset(fix => report(:fix(fix)))
}

fn group(found: Message, edit grouper: Grouper, report: fn(Event)) {
  report(:message(found))
  grouper.add(found, fix => report(:fix(fix)))
}

fn use_both(wire: [u8], report: fn(Event)) {
  use_a_sorter(wire, report)
  use_its_halves(wire, report)
}

fn show(event: Event) {
  match event {
    :message(found) => Console.print("relayed {(wiresort.encode(found) catch _ { [] }).size} bytes")
    :fix(fix) => Console.print("relayed a fix at {fix.east_cm()}, {fix.north_cm()}")
  }
}

fn main() {
  use_both(io.read_stdin(), event => {
    if event is :message(found) and found.body is :correction(correction) {
      use_both(correction.station_data, show)
    }
  })
}
