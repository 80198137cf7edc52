// Whether a waiver has been used, and which withdrawals would give it back.
import ./ids { LetteringId }
import ./letterings { Letterings }

// Letterings that she has started in a ruined one's place.
pub type Starts = Set<LetteringId>

// A used waiver is unused again once she has withdrawn all the starts in any one of its
// `ways_back`. With {2, 3} and {4}, that takes both 2 and 3, or else just 4.
pub type Usage = unused | used(ways_back: List<Starts>)

// It's unused if one of the ways has nothing left to withdraw.
pub fn Usage.new(take ways_back: List<Starts>) -> Usage {
  if ways_back.any(starts => starts.is_empty()) { :unused } else { :used(ways_back) }
}

fn Usage.ways_back(self) -> List<Starts> {
  match self {
    :unused => [Set()]
    :used(ways_back) => ways_back
  }
}

// A finished lettering can't be withdrawn, and there's one in each way back.
pub fn Usage.is_final(self, letterings: Letterings) -> Bool {
  self is :used(ways_back) and ways_back.all(starts => starts.any(id => letterings[id].is_finished))
}

pub fn Usage.after_start(self, started: LetteringId) -> Usage {
  var ways_back = @ways_back()
  for edit starts in ways_back { starts.add(started) }
  Usage(ways_back)
}

pub fn Usage.after_withdrawal(self, withdrawn: LetteringId) -> Usage {
  var ways_back = @ways_back()
  for edit starts in ways_back { starts.swap_remove(withdrawn) }
  Usage(ways_back)
}

// It's saved as its ways back.
pub Usage is StandIn {
  fn stand_in(self) -> List<Starts> { @ways_back() }
  fn from_stand_in(take ways_back: List<Starts>) -> Usage? { Usage(ways_back) }
}
