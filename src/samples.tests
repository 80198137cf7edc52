// Short ways for tests to write names and addresses.
import ./phrase { Phrase }
import ./wording { Address, Name }

pub fn phrase_of(text: Str) -> Phrase { Phrase.read(text) else panic("a test's phrase is valid") }

// Reads "Ann", "Ann van der Berg" or "Dr. Ann Lee".
pub fn named(text: Str) -> Name {
  (first, rest) = text.cut(' ')
  if first.ends_with(".") and rest is some(name) {
    return Name { ..named(name), title: phrase_of(first) }
  }

  Name { given_name: phrase_of(first), family_name: rest.map(it => phrase_of(it)) }
}

// Reads "1 Elm St/Bath".
pub fn address_of(text: Str) -> Address { text.split('/').map(line => phrase_of(line)) }
