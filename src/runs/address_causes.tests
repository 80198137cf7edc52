// Random runs of edits to one inked address, in which the redo's cause is held to README.md's rule.
import ../ids { EditId }
import ../studio { Studio }

// The first edit gave the address that's inked.
fn inked_at(address: Str) -> Studio {
  var it = Studio {}
  it.invite(["Cy"], address)
  it.start("Cy")
  it
}

// ## Parts of an address that have nothing to do with each other

type Section = Int where 0 <= it <= 2
type Version = Int where 0 <= it <= 3

// Each is as it was inked, corrected, shortened or in a new order.
const sections: [[Str; 4]; 3] = [
  ["Flat 2/Elm House", "Flat 3/Elm House", "Flat 3", "Elm House/Flat 2"],
  ["2 Oak Rd/Acomb", "3 Oak Rd/Acomb", "3 Oak Rd", "Acomb/2 Oak Rd"],
  ["York/England", "Hull/England", "Hull", "England/York"],
]

test "the cause is the earliest edit that hasn't been undone, whichever lines it changed" (
  steps: List<(Section, Version)>,
) {
  var address = sections.map(versions => versions[0])
  var it = inked_at(address.join("/")), not_undone = Map<Section, Int>()
  for (section, version) in steps {
    is_undoing = version == 0 or not_undone.has(section)
    address[section] = sections[section][if is_undoing { 0 } else { version }]
    edit_id = it.readdress("Cy", address.join("/"))
    if is_undoing { not_undone.swap_remove(section) } else { not_undone[section] = Int(edit_id) }
    expect it.cause_for("Cy") == not_undone.values().min().map(id => EditId(id))
  }
}

// ## Any lines, in any order, and any number of times

type Words = flat | street | town | county
type Lines = List<Words> where 1 <= it.size <= 6

// The model reads back through the whole run at each step.
type Run = List<Lines> where it.size <= 8

// Its words, and how many lines above it have the same.
type Line = (Words, Int)

fn known_as(lines: Lines) -> List<Line> {
  List.filled_by(lines.size, at => (lines[at], lines[..at].count(it => it == lines[at])))
}

fn swapped(ink: [Line], now: [Line]) -> List<(Line, Line)> {
  var pairs = List<(Line, Line)>()
  for at, upper in ink {
    above = now[..now.find(upper) else continue]
    pairs.append(ink[at..].filter(lower => above.has(lower)).map(lower => (upper, lower)))
  }

  pairs
}

// `past` has the address after each edit. Returns the edit that `pairs` have been swapped since.
fn reordered_by(past: [List<Line>], pairs: [(Line, Line)]) -> Int {
  if pairs.is_empty() { return past.size + 1 }
  (was, now) = (swapped(past[0], past[past.size - 2]), swapped(past[0], past[past.size - 1]))
  just_moved = pairs.filter(pair => not was.has(pair)).flat_map(pair => [pair.0, pair.1])
  replaced = was.filter(it => not now.has(it) and (just_moved.has(it.0) or just_moved.has(it.1)))
  reordered_by(past[..past.size - 1], was.filter(it => pairs.has(it)) + replaced)
}

fn earliest_standing(past: [List<Line>]) -> EditId? {
  (ink, now) = (past[0], past[past.size - 1])
  var edits = (ink + now).filter(line => ink.has(line) != now.has(line)).map(line => {
    2 + (past.find_last_where(it => it.has(line) == ink.has(line)) else panic("it began as inked"))
  })

  if not swapped(ink, now).is_empty() { edits.push(reordered_by(past, swapped(ink, now))) }
  edits.min().map(id => EditId(id))
}

fn written(lines: Lines) -> Text { lines.map(it => it.name).join("/") }

test "the cause is the earliest coming, going or new order that stands" (ink: Lines, run: Run) {
  var it = inked_at(written(ink)), past: List<List<Line>> = [known_as(ink)]
  for lines in run {
    it.readdress("Cy", written(lines))
    past.push(known_as(lines))
    expect it.cause_for("Cy") == earliest_standing(past)
  }
}
