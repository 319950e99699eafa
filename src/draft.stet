// The line that the player is typing, such as 7 for a recount or 7=145 for a correction.
import ./slips { Coins }

// Enough for any chest's number or contents.
const max_digits = 4

// A longer line would leave no room for its preview.
const max_chars = 12

pub type Draft {
  pub readonly text: Text = "",
  // More than spaces was typed once the line was full, so `text` isn't what the player meant.
  has_overflowed: Bool = false,
}

// What a line says, before anything that's known of its chest is taken into account. Chests are
// counted from 0 here, and from 1 on the screen.
pub type Command =
  | recount(Size)
  | correct(Size, Coins)
  | restore(Size)
  | unreadable
  | no_such_chest
  | impossible_amount(Size)

pub fn Draft.new() -> Draft { Draft {} }

pub fn Draft.is_empty(self) -> Bool { @text.is_empty() }

// Only a digit begins a line. After that every character counts, whether or not it makes sense.
pub fn Draft.type_char(edit self, char: Char) {
  if @is_empty() and not char.is_digit() { return }
  if @text.char_count() < max_chars {
    @text.push_char(char)
  } else if char != ' ' {
    @has_overflowed = true
  }
}

pub fn Draft.backspace(edit self) {
  _ = @text.pop()
  @has_overflowed = false
}

// What stands for the chest, and for its contents if there's an = or a space to introduce them.
fn Draft.parts(self) -> (Str, Str?) {
  (chest, coins) = if @text.has('=') { @text.cut('=') } else { @text.cut(' ') }
  (chest.trim_chars(" "), coins?.trim_chars(" "))
}

fn read_number(digits: Str) -> Int? {
  if digits.size <= max_digits { digits.parse_digits(10) } else { none }
}

// What follows the chest's number. It's blank if there's an = with nothing after it.
type Amount = absent | blank | given(Int)

fn read_amount(digits: Str?) -> Amount? {
  match digits {
    none => :absent
    some("") => :blank
    some(typed) => :given(try read_number(typed))
  }
}

fn chest_numbered(number: Int, chest_count: Size) -> Size? {
  if 1 <= number <= chest_count { number - 1 } else { none }
}

// The chest that has been named so far, if there is such a chest. The rest of the line isn't read.
pub fn Draft.chest_index(self, chest_count: Size) -> Size? {
  chest_numbered(try read_number(@parts().0), chest_count)
}

// What the line asks for, or none if nothing has been typed.
pub fn Draft.command(self, chest_count: Size) -> Command? {
  // A recount is spent only on a line that's the chest's number and nothing else.
  claim if result is some(:recount(chest)) { @text.parse_digits(10) == chest + 1 }

  // No line is carried out without the keys that didn't fit.
  claim if @has_overflowed { result is none | some(:unreadable) }

  if @is_empty() { return none }
  if @has_overflowed { return :unreadable }
  (chest_part, amount_part) = @parts()
  number = read_number(chest_part) else return :unreadable
  amount = read_amount(amount_part) else return :unreadable
  chest = chest_numbered(number, chest_count) else return :no_such_chest
  match amount {
    :absent => :recount(chest)
    :blank => :restore(chest)
    :given(given) if Coins.of(given) is some(coins) => :correct(chest, coins)
    :given(_) => :impossible_amount(chest)
  }
}
