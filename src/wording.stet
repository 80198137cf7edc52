// Composes the lines of one envelope. They depend only on who is on it, the address and the format,
// and not on the edits that led there, so any way of reversing an edit brings the old lines back.
//
// A change to what this module writes would turn inked envelopes into redos at each couple's next
// edit. So add a style, and leave the ones that are in use as they are.
import json { Json }
import sql { Row }
import unicode
import ./phrase { Phrase }

pub data Name is Json, Row {
  title: Phrase? = none,
  given_name: Phrase,
  family_name: Phrase? = none,
  suffix: Phrase? = none,
  is_child: Bool = false,
}

pub type Address = List<Phrase> where 1 <= it.size <= 6, "must have 1 to 6 lines"

pub type Style = formal | full_names | first_names
pub Style is Json
pub Style is Row

// In characters as a person sees them. The narrowest line holds the word "and".
pub type LineWidth = Int where 3 <= it <= 500

pub data Format is Json { style: Style, line_width: LineWidth }

// An envelope's lines, from the top.
pub type Wording = List<Text>

// In the order that they're written.
pub type Part = title | given_name | family_name | suffix

pub table Style.writes(self, part: Part) -> Bool {
  :formal      | _           => true
  :full_names  | :title      => false
  :full_names  | _           => true
  :first_names | :given_name => true
  :first_names | _           => false
}

pub fn Name.part(self, part: Part) -> Str? {
  match part {
    :title => @title?.written
    :given_name => @given_name.written
    :family_name => @family_name?.written
    :suffix => @suffix?.written
  }
}

pub fn Name.written_part(self, part: Part, style: Style) -> Str? {
  if style.writes(part) { @part(part) } else { none }
}

// How each style writes a name, as README.md gives it. This doesn't use the table above.
pub spec fn spelled(name: Name, style: Style) -> [u8] {
  given = name.given_name.written.bytes
  full = given + after_a_space(name.family_name) + after_a_space(name.suffix)
  match style {
    :formal => if name.title is some(title) { title.written.bytes + [' '] + full } else { full }
    :full_names => full
    :first_names => given
  }
}

spec fn after_a_space(part: Phrase?) -> [u8] {
  if part is some(it) { [' '] + it.written.bytes } else { [] }
}

pub fn Name.written(self, style: Style) -> Text {
  claim result.bytes == spelled(self, style)

  // No style loses a given name, and only `first_names` loses a family name.
  claim result.contains(@given_name.written)
  claim if style != :first_names and @family_name is some(it) { result.contains(it.written) }

  Part.all.filter_map(part => @written_part(part, style)).join(" ")
}

// Adults come before children, and each in alphabetical order.
pub fn written_names(names: [Name], style: Style) -> List<Text> {
  claim every name in names { result.has(name.written(style)) }

  names.map(name => rank(name, style)).sorted().map(((_, _, written)) => copy written)
}

// Two names tie only if they're written the same.
fn rank(name: Name, style: Style) -> (Bool, Text, Text) {
  written = name.written(style)
  (name.is_child, unicode.name_key(written), written)
}

pub type Form = traditional | shared | separate
pub Form is Json
pub Form is Row

pub data PairedNames { first: Name, second: Name, form: Form }

// The form that they're written in. One that doesn't suit their names gives way to the next.
fn PairedNames.written_form(self, style: Style) -> Form {
  has_one_family_name = style.writes(:family_name)
    and @first.family_name is not none
    and @first.family_name == @second.family_name
  if @form == :separate or not has_one_family_name or @second.suffix is not none {
    return :separate
  }

  has_titles = style.writes(:title) and @first.title is not none and @second.title is not none
  if @form == :traditional and has_titles { return :traditional }
  if @first.suffix is none { :shared } else { :separate }
}

// Returns the one name that they share, or else each of theirs.
pub fn PairedNames.written(self, style: Style) -> List<Text> {
  claim @is_spelled_as(result, style)

  match @written_form(style) {
    :traditional => {
      title = @first.title else panic("that form needs two titles")
      [title.written + " and " + Name { ..@first, title: @second.title }.written(style)]
    }
    :shared => [
      Name { ..@first, family_name: none }.written(style) + " and " + @second.written(style),
    ]
    :separate => [@first.written(style), @second.written(style)]
  }
}

// How a pair is written, as README.md gives it. This doesn't use `written_form`.
spec fn PairedNames.is_spelled_as(self, names: [Text], style: Style) -> Bool {
  (a, b) = (@first, @second)
  is_one_family = a.family_name is some(name) and b.family_name == name
  if @form == :traditional
      and style == :formal
      and is_one_family
      and b.suffix is none
      and a.title is some(first_title)
      and b.title is some(second_title) {
    titles = first_title.written.bytes + " and ".bytes + second_title.written.bytes
    names.size == 1 and names[0].bytes == titles + [' '] + spelled(a, :full_names)
  } else if @form != :separate
      and style != :first_names
      and is_one_family
      and a.suffix is none
      and b.suffix is none {
    names.size == 1
      and names[0].bytes
        == spelled(Name { ..a, family_name: none }, style) + " and ".bytes + spelled(b, style)
  } else {
    names.size == 2 and names[0].bytes == spelled(a, style) and names[1].bytes == spelled(b, style)
  }
}

// Pairs are in alphabetical order too. A rank ends with whether it's two names, and the first and
// last of those, so pairs tie only if they also break the same.
type PairRank = (Text, Text, Bool, Text, Text)

fn pair_rank(pair: PairedNames, style: Style) -> PairRank {
  claim pair.written(style) returns _ and names_in(result) == pair.written(style)

  names = pair.written(style)
  written = names.join(" and ")
  (unicode.name_key(written), written, names.size == 2, names[0], names[names.size - 1])
}

fn names_in(ranked: PairRank) -> List<Text> {
  (_, _, is_two, first, last) = ranked
  if is_two { [first, last] } else { [first] }
}

fn pair_lines(pairs: [PairedNames], format: Format) -> Wording {
  claim every pair in pairs { pair.is_whole_in(result, format.style) }

  ranks = pairs.map(pair => pair_rank(pair, format.style)).sorted()
  ranked_lines(ranks, format.line_width)
}

fn ranked_lines(ranks: [PairRank], width: LineWidth) -> Wording {
  claim every ranked in ranks {
    every name in names_in(ranked) { is_on_a_line(result, name) }
  }

  var lines = List<Text>()
  for ranked in ranks { lines.append(name_lines(names_in(ranked), width)) }
  lines
}

pub spec fn PairedNames.is_whole_in(self, lines: [Text], style: Style) -> Bool {
  @written(style) returns _ and every name in @written(style) { is_on_a_line(lines, name) }
}

// Whom an envelope is for. A family name takes the place of all the rest.
pub data Addressees {
  family_name: Phrase? = none,
  pairs: List<PairedNames> = [],
  singles: List<Name> = [],
}

// They differ only in their order.
pub spec fn Addressees.are_like(self, other: Addressees) -> Bool {
  @family_name == other.family_name
    and is_permutation(@pairs, other.pairs)
    and is_permutation(@singles, other.singles)
}

pub fn family_line(family_name: Phrase) -> Text { "The " + family_name.written + " Family" }

// Returns the lines above the address.
pub fn Addressees.lines(self, format: Format) -> Wording {
  claim @are_whole_in(result, format.style)

  // The guests matter only through their pairs' lines and their written names.
  claim match @family_name {
    some(name) => family_line(name) returns _ and result == [family_line(name)]
    none => pair_lines(@pairs, format) returns _
      and written_names(@singles, format.style) returns _
      and name_lines(written_names(@singles, format.style), format.line_width) returns _
      and result
        == pair_lines(@pairs, format)
          + name_lines(written_names(@singles, format.style), format.line_width)
  }

  if @family_name is some(name) { return [family_line(name)] }
  pair_lines(@pairs, format) + name_lines(written_names(@singles, format.style), format.line_width)
}

pub spec fn Addressees.are_whole_in(self, lines: [Text], style: Style) -> Bool {
  match @family_name {
    some(name) => lines.first() == family_line(name)
    none => (every pair in @pairs { pair.is_whole_in(lines, style) })
      and (every name in @singles { is_on_a_line(lines, name.written(style)) })
  }
}

pub fn fits(line: Str, width: LineWidth) -> Bool { unicode.grapheme_count(line) <= width }

pub spec fn is_on_a_line(lines: [Text], name: Str) -> Bool {
  any line in lines { line.contains(name) }
}

// Writes "Ann, Bo and Cy", and breaks lines only between names. A break takes the place of a comma.
fn name_lines(names: [Text], width: LineWidth) -> Wording {
  claim every name in names { is_on_a_line(result, name) }
  claim every line in result { fits(line, width) or line == "and" or names.has(line) }

  var lines = List<Text>()
  for at, name in names {
    is_last_of_several = at > 0 and at == names.size - 1
    if not add_to_last_line(
      edit lines,
      if is_last_of_several { " and " } else { ", " },
      name,
      width,
    ) {
      if is_last_of_several {
        lines.push("and")
        add_word(edit lines, name, width)
      } else {
        lines.push(name)
      }
    }
  }

  lines
}

// Returns false, and changes nothing, if there's no room.
fn add_to_last_line(edit lines: Wording, joint: Str, piece: Str, width: LineWidth) -> Bool {
  if lines.is_empty() { return false }
  longer = lines[lines.size - 1] + joint + piece
  if not fits(longer, width) { return false }
  lines[lines.size - 1] = longer
  true
}

fn add_word(edit lines: Wording, word: Str, width: LineWidth) {
  if not add_to_last_line(edit lines, " ", word, width) { lines.push(word) }
}

spec fn has_words_of(lines: [Text], phrase: Phrase) -> Bool {
  every word in phrase.written.split(' ') { is_on_a_line(lines, word) }
}

fn wrapped(line: Phrase, width: LineWidth) -> Wording {
  claim has_words_of(result, line)

  var lines = List<Text>()
  for word in line.written.split(' ') {
    invariant every it in line.written.split(' ') {
      _rest.remaining().has(it) or is_on_a_line(lines, it)
    }

    add_word(edit lines, word, width)
  }

  lines
}

// A name, or a word of the address, that's wider than the line is left whole on a line of its own.
pub fn compose(to: Addressees, address: Address, format: Format) -> Wording {
  // No name is shortened or split.
  claim to.are_whole_in(result, format.style)

  // Nor is any word of the address.
  claim every line in address { has_words_of(result, line) }

  // The guests matter only through their own lines.
  claim result == with_address(to.lines(format), address, format.line_width)

  with_address(to.lines(format), address, format.line_width)
}

fn with_address(take lines: Wording, address: Address, width: LineWidth) -> Wording {
  claim result.size >= (old lines).size and result[..(old lines).size] == old lines
  claim every line in address { has_words_of(result, line) }

  for line in address { lines.append(wrapped(line, width)) }
  lines
}

// The wording doesn't depend on the order in which the guests were added.
pub proof fn order_is_ignored(a: Addressees, b: Addressees, address: Address, format: Format) {
  require a.are_like(b)

  claim compose(a, address, format) == compose(b, address, format)

  names_order_is_ignored(a.singles, b.singles, format.style)
  pairs_order_is_ignored(a.pairs, b.pairs, format)
}

proof fn pairs_order_is_ignored(a: [PairedNames], b: [PairedNames], format: Format) {
  require is_permutation(a, b)

  claim pair_lines(a, format) == pair_lines(b, format)

  permutation_map(a, b, pair => pair_rank(pair, format.style))
  prove a.map(pair => pair_rank(pair, format.style)).sorted()
    == b.map(pair => pair_rank(pair, format.style)).sorted()
}

proof fn names_order_is_ignored(a: [Name], b: [Name], style: Style) {
  require is_permutation(a, b)

  claim written_names(a, style) == written_names(b, style)

  permutation_map(a, b, name => rank(name, style))
  prove a.map(name => rank(name, style)).sorted() == b.map(name => rank(name, style)).sorted()
}

pub fn is_too_wide(wording: Wording, width: LineWidth) -> Bool {
  wording.any(line => not fits(line, width))
}
