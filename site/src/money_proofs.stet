// The lemmas behind the claims that an amount is read exactly.
part of money

spec fn is_padding(text: [u8], point: u8) -> Bool {
  every byte in text { byte != point and not is_meaningful(byte) }
}

proof fn padding_says_nothing(left: [u8], text: [u8], right: [u8], point: u8) {
  require is_padding(left, point) and is_padding(right, point)
  claim sides(left + text + right, point) == sides(text, point)

  padded = left + text + right
  if text.find(point) is some(at) {
    prove padded[..left.size + at] == left + text[..at]
    prove padded[left.size + at + 1..] == text[at + 1..] + right
  }
}

proof fn trimming_says_nothing(text: [u8], point: u8) {
  require point is ',' | '.'
  claim sides(text.trim(), point) == sides(text, point)

  start = spaces_from(text, 0)
  end = spaces_back(text, start, text.size)
  padding_says_nothing(text[..start], text.trim(), text[end..], point)
}

proof fn splitting_says_nothing(text: [u8], mark: [u8]) {
  require meaningful(mark).is_empty()
  claim meaningful(text.text_parts(mark).join("")) == meaningful(text)
  decreases text.size

  at = first_split_index(text, mark, 0)
  if mark.size > 0 and at >= 0 {
    rest = text[at + mark.size..]
    prove text == text[..at] + mark + rest
    splitting_says_nothing(rest, mark)
  }
}

proof fn zeros_scale(digits: [u8], count: Int) {
  require count >= 0
  claim value_of_digits("0" + digits + repeated_byte('0', count), 10)
    == value_of_digits(digits, 10) * 10.power(count)
  decreases digits.size + count

  if count > 0 {
    zeros_scale(digits, count - 1)
  } else if digits.size > 0 {
    zeros_scale(digits[..digits.size - 1], 0)
  }
}
