// The ways in which the clerk miscopies a number, and the trace that each leaves in a sum.

// A number on the clerk's list. It's short enough to work with in your head.
pub type Entry = Int where 1 <= it <= 999

// What a chest may hold, as far as the list can tell: at most the largest entry with a zero added.
pub type Coins = Int where 1 <= it <= 9990

pub type Kind = swap | double | zero

pub table Slip         | kind: Kind | description: Str {
  last_digits_swapped  | :swap      | "swapped digits"
  first_digits_swapped | :swap      | "swapped digits"
  doubled              | :double    | "doubled"
  extra_zero           | :zero      | "a zero too many"
  dropped_zero         | :zero      | "a zero too few"
}

// How far a slip throws a sum off. These are the traces that the player is taught.
pub spec fn effect(slip: Slip, coins: Int) -> Int {
  match slip {
    :last_digits_swapped => 9 * (coins % 10 - coins / 10 % 10)
    :first_digits_swapped => 90 * (coins / 10 % 10 - coins / 100)
    :doubled => coins
    :extra_zero => 9 * coins
    :dropped_zero => -9 * (coins / 10)
  }
}

// Returns what the clerk writes for `coins`, or none if he can't make this slip with that number.
// A swap never puts a zero in front.
pub fn Slip.miscopy(self, coins: Coins) -> Entry? {
  claim if result is some(entry) { entry != coins and entry - coins == effect(self, coins) }

  hundreds = coins / 100
  tens = coins / 10 % 10
  ones = coins % 10
  written = match self {
    :last_digits_swapped if coins >= 100 or (tens > 0 and ones > 0) =>
      100 * hundreds + 10 * ones + tens
    :first_digits_swapped if 100 <= coins <= 999 and tens > 0 => 100 * tens + 10 * hundreds + ones
    :doubled => 2 * coins
    :extra_zero => 10 * coins
    :dropped_zero if ones == 0 => coins / 10
    else => return none
  }

  if written == coins { none } else { Entry.of(written) }
}

// Returns what a chest holds if this slip made its entry, or none if it can't have.
pub fn Slip.original(self, entry: Entry) -> Coins? {
  claim every coins: Coins { (result == coins) == (@miscopy(coins) == entry) }

  match self {
    :last_digits_swapped | :first_digits_swapped => try @miscopy(entry)
    :doubled => if entry % 2 == 0 { entry / 2 } else { none }
    :extra_zero => if entry % 10 == 0 { entry / 10 } else { none }
    :dropped_zero => 10 * entry
  }
}

// The entry is either right, or one slip away from what the chest holds.
pub spec fn could_hold(entry: Entry, coins: Coins) -> Bool {
  coins == entry or any slip: Slip { slip.miscopy(coins) == entry }
}

// Lists all that a chest with this entry could hold, beginning with the entry itself.
pub fn possible_contents(entry: Entry) -> List<Coins> {
  claim every coins: Coins { result.has(coins) == could_hold(entry, coins) }

  var contents: List<Coins> = [entry]
  for slip in Slip.all {
    if slip.original(entry) is some(coins) { contents.push_unique(coins) }
  }

  contents
}
