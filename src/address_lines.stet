// Compares two addresses line by line.

// A line is known by its words, wherever it stands. `repeat` counts those above it with the same.
pub data Line { words: Text, repeat: Int }

// Two lines that are now the other way round, by where they stood.
pub data Swap { upper: Int, lower: Int }

pub fn Swap.shares_a_line(self, other: Swap) -> Bool {
  [@upper, @lower].any(at => at == other.upper or at == other.lower)
}

pub fn numbered(texts: [Text]) -> List<Line> {
  List.filled_by(texts.size, at => {
    Line { words: texts[at], repeat: texts[..at].count(it => it == texts[at]) }
  })
}

pub fn come_or_gone(was: [Line], now: [Line]) -> List<Line> {
  now.filter(line => not was.has(line)) + was.filter(line => not now.has(line))
}

pub fn swaps(was: [Line], now: [Line]) -> List<Swap> {
  var found = List<Swap>()
  for upper, line in was {
    above = now[..now.find(line) else continue]
    for lower in upper + 1..was.size {
      if above.has(was[lower]) { found.push(Swap { upper, lower }) }
    }
  }

  found
}

// Returns the words of each line that has come or gone, or has another place among the rest.
pub fn disturbed(was: [Line], now: [Line]) -> Set<Text> {
  (before, after) = (was.filter(line => now.has(line)), now.filter(line => was.has(line)))
  moved = before.filter(line => before.find(line) != after.find(line))
  Set.of((come_or_gone(was, now) + moved).map(line => copy line.words))
}
