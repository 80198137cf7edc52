// A lettering as its table has it, with its state spread over three columns.
import json
import sql { Row }
import ./causes { Spoilage }
import ./custody { Custody }
import ./drafts { Draft }
import ./envelopes { Content }
import ./ids { EditId, HouseholdId, LetteringId }
import ./letterings { Lettering, Spare, State }

// A row from before `add_spoilage` has no `inked` or `spoilage`, until `old_weddings` gives it
// those.
pub data LetteringRow is Row {
  id: LetteringId,
  household_id: HouseholdId,
  content: Content,
  is_finished: Bool = false,
  is_ruined: Bool = false,
  spoiled_by: EditId? = none,
  inked: json.AsText<Draft>? = none,
  spoilage: json.AsText<Spoilage>? = none,
  custody: json.AsText<Custody>? = none,
}

// It has the same words as that lettering, and is as far along.
spec fn LetteringRow.has_ink_of(self, lettering: Lettering) -> Bool {
  @content.wording == lettering.content.wording
    and @is_finished == lettering.is_finished
    and @is_ruined == lettering.is_ruined()
}

pub fn LetteringRow.new(id: LetteringId, lettering: Lettering) -> LetteringRow {
  claim result.id == id and result.has_ink_of(lettering)

  var row = LetteringRow {
    id,
    household_id: lettering.household_id,
    content: lettering.content,
    is_finished: lettering.is_finished,
    inked: json.AsText(lettering.inked),
    custody: lettering.custody.map(it => json.AsText(it)),
  }

  match lettering.state {
    :in_use => {}
    :spare(spare) => {
      row.spoiled_by = spare.spoiled_by
      row.spoilage = json.AsText(spare.spoilage)
    }
    :ruined(spoiled_by) => {
      row.is_ruined = true
      row.spoiled_by = spoiled_by
    }
  }

  row
}

pub fn LetteringRow.lettering(self) -> Lettering {
  claim @has_ink_of(result)

  Lettering {
    household_id: @household_id,
    content: @content,
    inked: @inked?.value else panic("an old row has been given its draft"),
    is_finished: @is_finished,
    state: @state(),
    custody: @custody?.value,
  }
}

fn LetteringRow.state(self) -> State {
  if @is_ruined { return :ruined(@spoiled_by) }
  spoiled_by = @spoiled_by else return :in_use
  :spare(Spare { spoiled_by, spoilage: @spoilage?.value else panic("a spare has a spoilage") })
}
