// Short ways for tests to write names, addresses and lists.
import ./guest_list { GuestList }
import ./phrase { Phrase }
import ./wording { Address, Format, Name }

pub fn phrase_of(text: Str) -> Phrase { Phrase.read(text) else panic("a test's phrase is valid") }

// Reads "Ann", "Ann van der Berg" or "Dr. Ann Lee".
pub fn named(text: Str) -> Name {
  (first, rest) = text.cut(' ')
  if first.ends_with(".") and rest is some(name) {
    return Name { ..named(name), title: phrase_of(first) }
  }

  Name { given_name: phrase_of(first), family_name: rest.map(it => phrase_of(it)) }
}

// Reads "1 Elm St/Bath".
pub fn address_of(text: Str) -> Address { text.split('/').map(line => phrase_of(line)) }

// The Lees are household 1, with guests 2 and 3. Cy is guest 5, in household 4.
pub fn sample_list() -> GuestList {
  var list = GuestList(Format { style: :formal, line_width: 30 })
  _ = list.add_household(address_of("1 Elm St/Bath"), [named("Ann Lee"), named("Bo Lee")])
  _ = list.add_household(address_of("York"), [named("Cy Fox")])
  list
}

// A random step names a guest, a household or a lettering by one of these.
pub type Pick = Int where 0 <= it <= 5

pub fn chosen<T: Copy>(items: [T], pick: Pick) -> T? {
  if items.is_empty() { none } else { items[pick % items.size] }
}
