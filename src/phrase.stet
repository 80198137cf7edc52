// A part of a name, or a line of an address. It's tidied as it's read, and then by `Edit.tidied`,
// so that retyping it in a way that looks the same on paper never causes a redo.
import unicode

pub type Phrase { pub readonly written: Text }

const max_chars = 100

// Pasted text often has a soft hyphen, a zero-width space or a direction mark. The joiners aren't
// among these, since some scripts need them to spell a name.
fn leaves_no_ink(c: Char) -> Bool {
  c is '\u{ad}' | '\u{200b}' | '\u{2060}' | '\u{feff}' or is_direction_mark(c)
}

fn is_direction_mark(c: Char) -> Bool {
  c is '\u{61c}' | '\u{200e}' | '\u{200f}' | '\u{202a}'..='\u{202e}' | '\u{2066}'..='\u{2069}'
}

pub Phrase is Shown {
  fn text(self) -> Text { copy @written }
}

pub Phrase is FromText {
  misfit = "must be 1 to 100 printable characters"

  fn read(text: Str) -> Phrase? {
    var inked = ""
    for c in text.chars {
      if not leaves_no_ink(c) { inked.push_char(c) }
    }

    written = unicode.nfc(unicode.words(inked).join(" "))
    chars = written.char_list()
    if chars.size > max_chars or chars.any(c => c.is_unsafe_to_print()) { return none }
    if chars.all(c => c == ' ' or unicode.is_default_ignorable(c)) { return none }
    Phrase { written }
  }

  fn read_saved(text: Str) -> Phrase? { Phrase { written: copy text } }
}

// Drops every other invisible mark from the words that can't need one.
pub fn Phrase.without_idle_marks(self) -> Phrase {
  words = @written.split(' ').map(word => {
    var visible = ""
    for c in word.chars {
      if not unicode.is_default_ignorable(c) { visible.push_char(c) }
    }

    if visible.char_list().any(c => may_need_marks(c)) { copy word } else { visible }
  })

  Phrase { written: unicode.nfc(words.filter(word => not word.is_empty()).join(" ")) }
}

// A joiner or a selector changes how a letter is drawn in Persian, Hindi or Japanese, or an emoji.
fn may_need_marks(c: Char) -> Bool {
  if unicode.is_letter(c) {
    unicode.script(c) is not (:latin | :greek | :cyrillic | :common | :inherited)
  } else {
    unicode.category(c) == :other_symbol and is_emoji(c)
  }
}

// The first and last code point of each range.
const emoji_ranges: List<Int> = unicode.property_ranges("Emoji") else panic("Unicode has it")

fn is_emoji(c: Char) -> Bool {
  emoji_ranges.chunks(2).any(ends => ends[0] <= Int(c) <= ends[1])
}

// For text that was tidied before it was saved.
pub fn Phrase.restore(take written: Text) -> Phrase { Phrase { written } }

pub Phrase is Equal
