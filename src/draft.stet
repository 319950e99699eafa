// The line that the player is typing, such as 7 for a recount or 7=145 for a correction.
import ./slips { Coins }

// Enough for any chest's number or contents.
const max_digits = 4

// `coins` is none until = is typed.
pub type Draft { chest: Text = "", coins: Text? = none }

// Chests are counted from 0 here, and from 1 on the screen.
pub type Command =
  | recount(Size)
  | correct(Size, Coins)
  | restore(Size)
  | no_such_chest
  | impossible_amount(Size)
  // An amount that a recount has ruled out. Only `App.command` knows of those.
  | ruled_out(chest: Size, held: Coins)

pub fn Draft.new() -> Draft { Draft {} }

pub fn Draft.is_empty(self) -> Bool { @chest.is_empty() }

pub fn Draft.text(self) -> Text {
  if @coins is some(coins) { "{@chest}={coins}" } else { @chest }
}

pub fn Draft.type_digit(edit self, digit: Char) {
  if edit @coins is some(coins) {
    if coins.size < max_digits { coins.push_char(digit) }
  } else if @chest.size < max_digits {
    @chest.push_char(digit)
  }
}

pub fn Draft.type_equals(edit self) {
  if not @is_empty() and @coins is none { @coins = "" }
}

pub fn Draft.backspace(edit self) {
  if edit @coins is some(coins) {
    if coins.pop() is none { @coins = none }
  } else {
    _ = @chest.pop()
  }
}

// The chest that has been named so far, if there is such a chest.
pub fn Draft.chest_index(self, chest_count: Size) -> Size? {
  number = try @chest.to_int()
  if 1 <= number <= chest_count { number - 1 } else { none }
}

// What Enter would do, or none if nothing has been typed.
pub fn Draft.command(self, chest_count: Size) -> Command? {
  if @is_empty() { return none }
  chest = @chest_index(chest_count) else return :no_such_chest
  digits = @coins else return :recount(chest)
  if digits.is_empty() { return :restore(chest) }
  number = digits.to_int() else panic("only a few digits can be typed")
  if Coins.of(number) is some(coins) { :correct(chest, coins) } else { :impossible_amount(chest) }
}
