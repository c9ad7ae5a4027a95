// Times the sorter on a day of tours, and on the streams that cost it the most.

import ./loads { time_per_byte }

// A day of the demo's receiver is about this many bytes.
const stream_size = 150_000_000

fn main() {
  chunk_sizes = [65_536, 64, 1]
  print_row("ns a byte, in chunks of", chunk_sizes.map(size => "{size}"))
  for load in loads.all() {
    print_row(
      load.name,
      chunk_sizes.map(size => time_per_byte(load.wire, size, stream_size, load.spread).to_fixed(2)),
    )
  }
}

fn print_row(title: Str, cells: [Text]) {
  Console.print(title.pad_end(24) + cells.map(cell => cell.pad_start(8)).join(""))
}
