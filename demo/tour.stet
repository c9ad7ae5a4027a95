// The bus's route. It leaves the depot, at the grid's origin, and drives straight from stop to
// stop.

pub data Stop { name: Text, east_cm: Int, north_cm: Int, story: Text }

pub const stops: List<Stop> = [
  Stop {
    name: "Eel Market",
    east_cm: 60_000,
    north_cm: 10_000,
    story: "Rent here was paid in eels until 1840.",
  },
  Stop {
    name: "Clock Tower",
    east_cm: 95_000,
    north_cm: 70_000,
    story: "Its four faces have never once agreed.",
  },
  Stop {
    name: "Widow's Bridge",
    east_cm: 20_000,
    north_cm: 110_000,
    story: "She built it to put the ferryman out of work.",
  },
  Stop {
    name: "Palm House",
    east_cm: -45_000,
    north_cm: 50_000,
    story: "The roof has been raised twice for one tree.",
  },
]

pub fn Stop.distance_cm(self, east_cm: Int, north_cm: Int) -> F64 {
  F64(@east_cm - east_cm).hypot(F64(@north_cm - north_cm))
}
