// How a draft is saved. Reading a Phrase from JSON tidies it again, which would double the time
// that a long list takes to load. So a draft is saved as plain text.
part of drafts

import json { Json }

pub data SavedDraft {
  names: Map<GuestId, SavedName>,
  address: List<Text>,
  format: Format,
  family_name: Text? = none,
  pairs: List<Pair> = [],
}

pub SavedDraft is Json { is_saved = true }

pub data SavedName {
  title: Text?,
  given_name: Text,
  family_name: Text?,
  suffix: Text?,
  is_child: Bool,
}

pub Draft is StandIn {
  fn stand_in(self) -> SavedDraft {
    names = Map.of(@names.keys(), id => {
      name = @names[id]
      (
        id,
        SavedName {
          title: name.title?.written,
          given_name: name.given_name.written,
          family_name: name.family_name?.written,
          suffix: name.suffix?.written,
          is_child: name.is_child,
        },
      )
    })

    SavedDraft {
      names,
      address: @address.map(line => copy line.written),
      format: @format,
      family_name: @family_name?.written,
      pairs: @pairs.values(),
    }
  }

  fn from_stand_in(take saved: SavedDraft) -> Draft? {
    names = Map.of(saved.names.keys(), id => {
      name = saved.names[id]
      (
        id,
        Name {
          title: name.title.map(it => Phrase.restore(it)),
          given_name: Phrase.restore(name.given_name),
          family_name: name.family_name.map(it => Phrase.restore(it)),
          suffix: name.suffix.map(it => Phrase.restore(it)),
          is_child: name.is_child,
        },
      )
    })

    address = try Address.of(saved.address.map(line => Phrase.restore(line)))
    family_name = saved.family_name.map(it => Phrase.restore(it))
    Draft {
      names,
      address,
      format: saved.format,
      family_name,
      pairs: pairs.by_partners(saved.pairs),
    }
  }
}
