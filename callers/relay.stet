// Passes each correction's station data to a second sorter, from the first one's callback.

import io
import wiresort { Sorter }

fn main() {
  var outer = Sorter.new(), inner = Sorter.new()
  outer.push(io.read_stdin(), event => {
    if event is :message(found) and found.body is :correction(correction) {
      inner.push(correction.station_data, _ => Console.print("relayed"))
    }
  })
}
