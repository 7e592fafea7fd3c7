// A field for a number that the member types, which is refused if it can't be read.

pub data Entry { typed: Text = "", is_refused: Bool = false }

// Returns the number that `read` finds in what's typed. If there's none, the entry is refused.
pub fn Entry.submit<T: Owned>(edit self, read: fn(Str) -> T?) -> T? {
  number = read(@typed)
  @is_refused = number is none
  number
}

// Typing takes a refusal away.
pub view NumberField(edit entry: Entry, ...input) {
  <input
    inputmode="decimal"
    aria-invalid={@entry.is_refused}
    value={edit @entry.typed}
    on.input={@entry.is_refused = false}
    ...
  />
}

// It's apart from the field, so that each form can give it its own words and place.
pub view Refusal(entry: Entry, children: view(), ...p) {
  if entry.is_refused { <p class="danger" role="alert" ...>children()</p> }
}
