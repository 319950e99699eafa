// Small cases, made by hand, for the tests of several modules.
import ./mystery { Chest, Mystery, RoomPlan }
import ./slips { Entry }

pub fn honest(entry: Entry) -> Chest { Chest { coins: entry, entry } }

// The Cave is 270 over. Chest 2 was doubled, but 1 and 3 would explain that as well. So would 5,
// if the Crypt's tally didn't rule it out.
pub fn cave_and_crypt(recounts: Size, is_burnt: Bool = false) -> Mystery? {
  chests: List<Chest> = [
    honest(415),
    Chest { coins: 270, entry: 540, slip: :doubled },
    honest(300),
    honest(86),
    honest(520),
    honest(77),
  ]
  plans = [
    RoomPlan { name: "Cave", first: 0, end: 4, is_burnt },
    RoomPlan { name: "Crypt", first: 4, end: 6, is_burnt },
  ]

  Mystery.new(chests, plans, recounts)
}

pub fn three_suspects() -> Mystery { cave_and_crypt(2) else panic("two recounts settle it") }
