// Short ways for tests to write names and addresses.
import ./phrase { Phrase }
import ./wording { Address, Name }

pub fn phrase_of(text: Str) -> Phrase { Phrase.read(text) else panic("a test's phrase is valid") }

// Reads "Ann" or "Ann van der Berg".
pub fn named(text: Str) -> Name {
  (given, family) = text.cut(' ')
  Name { given_name: phrase_of(given), family_name: family.map(it => phrase_of(it)) }
}

// Reads "1 Elm St/Bath".
pub fn address_of(text: Str) -> Address { text.split('/').map(line => phrase_of(line)) }
