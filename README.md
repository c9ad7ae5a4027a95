# wiresort
Separates the text sentences, binary fixes and correction frames that share one noisy wire, and groups them into one position fix per tick.
