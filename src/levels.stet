// The cases of a game, from the easiest to the hardest. Their numbers are dealt afresh each time.

// One mistake. It's among `suspects` entries in these rooms, which would all leave the same gap.
pub data Plot { rooms: List<Size>, suspects: Size, gap: Int? = none }

// Rooms are known by their position here, and are shuffled when a case is dealt.
pub data Level {
  title: Text,
  briefing: Text,
  room_count: Size,
  room_size: Size,
  burnt_rooms: List<Size> = [],
  plots: List<Plot>,
  recounts: Size,
  // The lens lists what an entry could stand for. It's lent where two mistakes share one gap.
  has_lens: Bool = false,
}

pub const levels: List<Level> = [
  Level {
    title: "Two Hundred and Seventy",
    briefing: "Find the room that's off, and then the entries in it that could leave just that gap.",
    room_count: 3,
    room_size: 5,
    plots: [Plot { rooms: [0], suspects: 3, gap: 270 }],
    recounts: 2,
  },
  Level {
    title: "A Shorter Fuse",
    briefing: "You get one recount today, so narrow it down before you ask.",
    room_count: 3,
    room_size: 6,
    plots: [Plot { rooms: [0], suspects: 2 }],
    recounts: 1,
  },
  Level {
    title: "Double Trouble",
    briefing: "My total lumps them together, but my room tallies tell them apart.",
    room_count: 4,
    room_size: 5,
    plots: [Plot { rooms: [0], suspects: 2 }, Plot { rooms: [1], suspects: 1 }],
    recounts: 1,
  },
  Level {
    title: "The Unfortunate Sneeze",
    briefing: "I sneezed on two of my tallies. What the others don't explain is in those rooms.",
    room_count: 4,
    room_size: 5,
    burnt_rooms: [0, 1],
    plots: [Plot { rooms: [0, 1], suspects: 3 }, Plot { rooms: [2], suspects: 1 }],
    recounts: 2,
  },
  Level {
    title: "The Morning After the Feast",
    briefing: "He had been at my mead. Don't recount a chest that you can work out.",
    room_count: 4,
    room_size: 6,
    plots: [
      Plot { rooms: [0], suspects: 3 },
      Plot { rooms: [1], suspects: 2 },
      Plot { rooms: [2], suspects: 1 },
    ],
    recounts: 3,
  },
  Level {
    title: "Two in One Room",
    briefing: "Their traces add up to one gap. Borrow my lens: type a chest's number to look.",
    room_count: 3,
    room_size: 5,
    plots: [Plot { rooms: [0], suspects: 2 }, Plot { rooms: [0], suspects: 1 }],
    recounts: 2,
    has_lens: true,
  },
  Level {
    title: "The Grand Audit",
    briefing: "Two of them are hiding under my burnt tallies. Keep the lens. You'll need it.",
    room_count: 4,
    room_size: 4,
    burnt_rooms: [0, 1],
    plots: [
      Plot { rooms: [0, 1], suspects: 2 },
      Plot { rooms: [0, 1], suspects: 1 },
      Plot { rooms: [2], suspects: 2 },
    ],
    recounts: 3,
    has_lens: true,
  },
]
