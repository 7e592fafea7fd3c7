// Reads amounts as people write them, and writes them back in the same currency and places.
import decimal
import ./difference { Difference }
import ./rounding { Unit }
import ./triangle { Amount }

part money_proofs

pub const max_places = 9
pub const symbols: List<Text> = ["$", "£", "€", "¥", "₹"]

// Besides a comma or a point, these separate thousands in one country or another.
const group_marks: List<Text> = [" ", "\u{a0}", "\u{202f}", "'", "’"]

pub type Places = Int where 0 <= it <= max_places

// How a triangle's amounts are written. An Amount counts in the last of these places.
pub data Money { symbol: Text = "", places: Places = 0 }

pub fn Money.plain(self, amount: Int) -> Text { "{minus_sign(amount)}{@digits(amount)}" }

pub fn Money.full(self, amount: Int) -> Text { "{minus_sign(amount)}{@symbol}{@digits(amount)}" }

pub fn Money.change(self, change: Difference) -> Text {
  match change {
    :unchanged | :too_small => change.words()
    :rounding_only(amount) => "{@signed(amount)} {change.words()}"
    :changed(amount) => @signed(amount)
  }
}

pub fn Money.signed(self, amount: Int) -> Text {
  if amount > 0 { "+{@full(amount)}" } else { @full(amount) }
}

// What a board might round its reserves to, finest first.
pub fn Money.rounding_units(self) -> List<Unit> {
  whole = 10.pow(@places)
  coarse: List<Unit> = [whole, 1000 * whole, 10_000 * whole]
  if whole == 1 { coarse } else { [1] + coarse }
}

fn Money.digits(self, amount: Int) -> Text { decimal.text(amount.abs(), @places).with_commas() }

fn minus_sign(amount: Int) -> Str {
  if amount < 0 { "−" } else { "" }
}

// An amount as it was written, without its separators or any zeros that end its fraction.
pub data Numeral { symbol: Text, whole: Text, fraction: Text }

// Dropping one of these would change what a cell says, as in 5k, -5, (5) or 5%.
spec fn is_meaningful(byte: u8) -> Bool {
  byte is '0'..='9' | 'a'..='z' | 'A'..='Z' | '-' | '(' | '%'
}

spec fn meaningful(text: [u8]) -> [u8] { text.filter(byte => is_meaningful(byte)) }

spec fn are_digits(text: [u8]) -> Bool {
  every byte in text { '0' <= byte <= '9' }
}

// What a cell says before its decimal mark, and after it.
spec fn sides(cell: [u8], point: u8) -> ([u8], [u8]) {
  at = cell.find(point) else return (meaningful(cell), [])
  (meaningful(cell[..at]), meaningful(cell[at + 1..]))
}

pub fn read_numeral(cell: Str, has_decimal_comma: Bool) -> Numeral? {
  spec point = if has_decimal_comma { u8(',') } else { u8('.') }
  spec written = sides(cell, point)

  // Each digit is kept, in order and on its own side of the mark, but for zeros at the very end.
  claim if result is some(numeral) {
    numeral.whole == written.0
      and numeral.fraction.bytes.is_prefix_of(written.1)
      and every at in numeral.fraction.size..written.1.size { written.1[at] == '0' }
  }

  claim if result is some(numeral) { are_digits(numeral.whole) and are_digits(numeral.fraction) }

  // Plain digits are never refused, and a blank or a dash is never taken for 0.
  claim if result is not none { written.0.size + written.1.size > 0 }
  claim if not cell.is_empty() and are_digits(cell) { result is not none }

  symbol = symbols.first_where(it => cell.starts_with(it) or cell.ends_with(it)) else ""
  bare = (cell.strip_prefix(symbol) else cell.strip_suffix(symbol) else cell).trim()
  spec unsigned = cell.strip_prefix(symbol) else cell.strip_suffix(symbol) else cell
  prove sides(unsigned, point) == written by {
    if cell.starts_with(symbol) {
      padding_says_nothing(symbol, unsigned, [], point)
    } else {
      padding_says_nothing([], unsigned, symbol, point)
    }
  }

  proof trimming_says_nothing(unsigned, point)
  (grouped, after) = if has_decimal_comma { bare.cut(',') } else { bare.cut('.') }
  whole = try without_grouping(grouped, if has_decimal_comma { "." } else { "," })
  var fraction: Str = after else ""
  if not is_digits("{whole}{fraction}") { return none }
  prove meaningful(whole) == whole and meaningful(fraction) == fraction
  prove whole == written.0 and fraction == written.1
  while fraction.strip_suffix("0") is some(shorter) {
    invariant fraction.bytes.is_prefix_of(written.1)
    invariant every at in fraction.size..written.1.size { written.1[at] == '0' }

    fraction = shorter
  }

  Numeral { symbol, whole, fraction }
}

// Returns none for badly placed separators, since 1,5 is much likelier to mean 1.5 than 15.
fn without_grouping(grouped: Str, usual_mark: Str) -> Text? {
  proved require usual_mark is "," | "."
  claim if result is some(whole) { meaningful(whole) == meaningful(grouped) }
  claim if are_digits(grouped) { result == grouped }

  mark = group_marks.first_where(it => grouped.contains(it)) else usual_mark
  groups = grouped.split_text(mark).list()
  proof splitting_says_nothing(grouped, mark)
  if groups.size <= 1 { return grouped }

  // India groups all but the last three digits in twos.
  is_regular = 1 <= groups[0].size <= 3
    and not groups[0].starts_with("0")
    and groups[1..].all(group => 2 <= group.size <= 3)
    and groups[groups.size - 1].size == 3
  if is_regular { groups.join("") } else { none }
}

fn is_digits(text: Str) -> Bool {
  not text.is_empty() and text.bytes.all(byte => byte.is_digit())
}

// Returns none if it takes more digits than an Amount has. It's never rounded to fit.
pub fn Numeral.amount(self, places: Places) -> Amount? {
  require @fraction.size <= places
  spec exact = value_of_digits(@whole + @fraction, 10) * 10.power(places - @fraction.size)
  claim if are_digits(@whole) and are_digits(@fraction) {
    match result {
      some(amount) => amount == exact
      none => exact > 999_999_999_999_999
    }
  }

  proof zeros_scale(@whole + @fraction, places - @fraction.size)
  prove if are_digits(@fraction) { @fraction.char_count() == @fraction.size }

  Amount.of(try "0{@whole}{@fraction.pad_end(places, fill: '0')}".to_int())
}
