// What a pause leaves alone. The laws in streams.stet also hold wherever pauses fall.

part of proved

// A pause that frees no message reports nothing, and leaves the grouper just as it was.
pub fn a_pause_alone_changes_no_fix(edit sorter: Sorter, edit reported: Reported) {
  claim if sorter.scanner.delivered == (old sorter).scanner.delivered {
    identical(sorter.grouper, (old sorter).grouper) and identical(reported, old reported)
  }

  sorter.pause(event => reported.note(event))
}
