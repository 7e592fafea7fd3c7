// Reads amounts as people write them, and writes them back in the same currency and places.
import decimal
import ./difference { Difference }
import ./rounding { Unit }
import ./triangle { Amount }

pub const max_places = 9
const symbols: List<Text> = ["$", "£", "€", "¥", "₹"]

// Besides a comma or a point, these separate thousands in one country or another.
const group_marks: List<Text> = [" ", "\u{a0}", "\u{202f}", "'", "’"]

pub type Places = Int where 0 <= it <= max_places

// How a triangle's amounts are written. An Amount counts in the last of these places.
pub data Money { symbol: Text = "", places: Places = 0 }

pub fn Money.plain(self, amount: Int) -> Text { "{minus_sign(amount)}{@digits(amount)}" }

pub fn Money.full(self, amount: Int) -> Text { "{minus_sign(amount)}{@symbol}{@digits(amount)}" }

pub fn Money.change(self, change: Difference) -> Text {
  match change {
    :unchanged | :too_small => change.words()
    :rounding_only(amount) => "{@signed(amount)} {change.words()}"
    :changed(amount) => @signed(amount)
  }
}

pub fn Money.signed(self, amount: Int) -> Text {
  if amount > 0 { "+{@full(amount)}" } else { @full(amount) }
}

// What a board might round its reserves to, finest first.
pub fn Money.rounding_units(self) -> List<Unit> {
  whole = 10.pow(@places)
  coarse: List<Unit> = [whole, 1000 * whole, 10_000 * whole]
  if whole == 1 { coarse } else { [1] + coarse }
}

fn Money.digits(self, amount: Int) -> Text { decimal.text(amount.abs(), @places).with_commas() }

fn minus_sign(amount: Int) -> Str {
  if amount < 0 { "−" } else { "" }
}

// An amount as it was written, without its separators or any zeros that end its fraction.
pub data Numeral { symbol: Text, whole: Text, fraction: Text }

pub fn read_numeral(cell: Str, has_decimal_comma: Bool) -> Numeral? {
  symbol = symbols.first_where(it => cell.starts_with(it) or cell.ends_with(it)) else ""
  bare = (cell.strip_prefix(symbol) else cell.strip_suffix(symbol) else cell).trim()
  (grouped, after) = if has_decimal_comma { bare.cut(',') } else { bare.cut('.') }
  whole = try without_grouping(grouped, if has_decimal_comma { "." } else { "," })
  var fraction: Str = after else ""
  if not is_digits("{whole}{fraction}") { return none }
  while fraction.strip_suffix("0") is some(shorter) { fraction = shorter }

  Numeral { symbol, whole, fraction }
}

// Returns none for badly placed separators, since 1,5 is much likelier to mean 1.5 than 15.
fn without_grouping(grouped: Str, usual_mark: Str) -> Text? {
  mark = group_marks.first_where(it => grouped.contains(it)) else usual_mark
  groups = grouped.split_text(mark).list()
  if groups.size <= 1 { return grouped }

  // India groups all but the last three digits in twos.
  is_regular = 1 <= groups[0].size <= 3
    and not groups[0].starts_with("0")
    and groups[1..].all(group => 2 <= group.size <= 3)
    and groups[groups.size - 1].size == 3
  if is_regular { groups.join("") } else { none }
}

fn is_digits(text: Str) -> Bool {
  not text.is_empty() and text.bytes.all(byte => byte.is_digit())
}

// Returns none if it takes more digits than an Amount has. It's never rounded to fit.
pub fn Numeral.amount(self, places: Places) -> Amount? {
  require @fraction.size <= places

  Amount.of(try "0{@whole}{@fraction.pad_end(places, fill: '0')}".to_int())
}
