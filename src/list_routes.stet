// The couple edits their guest list. They and the calligrapher can both read it.
import error
import format
import json { Json }
import server/db { Tx }
import server/http { Created }
import server/verbs { Verbs }
import ./access { Couple, Identity, Party }
import ./edits { Edit, NewIds }
import ./guest_list { Refusal }
import ./history
import ./ids { EditId, GuestId, HouseholdId }
import ./pairs { Pair }
import ./phrase { Phrase }
import ./storage
import ./wording { Address, Format, Name }

pub fn add_routes(edit router: http.Router<Identity>) {
  router.query("GET /weddings/:wedding_id/list", show_list)
  router.change("POST /weddings/:wedding_id/edits", make_edit)
  router.query("GET /weddings/:wedding_id/edits", history.show)
}

data ListView is Json { format: Format, households: List<HouseholdView>, pairs: List<Pair> }

data HouseholdView {
  id: HouseholdId,
  address: Address,
  family_name: Phrase?,
  guests: List<GuestView>,
}

data GuestView { id: GuestId, name: Name }

fn show_list(party: Party, edit tx: Tx) -> ListView {
  list = storage.load(edit tx, party).list
  members = list.households()
  households = list.addresses.map((id, address) => {
    guests =
      members[id].map(guest_id => GuestView { id: guest_id, name: list.guests[guest_id].name })
    HouseholdView { id, address, family_name: list.family_names.get(id), guests }
  })

  pairs = list.pairs_by_first().values().sorted_by(pair => Int(pair.first_guest_id))
  ListView { format: list.format, households, pairs }
}

data Made is Json { edit_id: EditId, new_ids: format.Flat<NewIds> }

fn make_edit(couple: Couple, edit tx: Tx, sent: Edit) -> Created<Made> {
  Created(storage.change(edit tx, couple.party, (locked, job) => {
    (before, change) = (copy job.list, sent.tidied(job.desk.inked_phrases()))
    (summary, new_ids) = (change.summary(before), change.apply(edit job.list)) catch refusal {
      fail refused(refusal)
    }

    edit_id = history.record(edit locked, couple, summary)
    job.desk.follow(before, job.list, edit_id)
    Made { edit_id, new_ids: format.Flat(new_ids) }
  }))
}

table refused(refusal: Refusal) -> error.Error {
  :no_such_guest     => error.new(404, "That guest isn't on the list.", "no_such_guest")
  :no_such_household => error.new(404, "That household isn't on the list.", "no_such_household")
  :same_household    => error.conflict("They're in that household already.", "same_household")
  :nobody_named      => error.bad_request("A household needs at least one guest.", "nobody_named")
  :not_in_household  => error.conflict("A guest isn't in that household.", "not_in_household")
  :nobody_left       => error.conflict("Someone has to stay in the household.", "nobody_left")
  :household_full    => error.conflict("A household can have up to 50 guests.", "household_full")
  :list_full         => error.conflict("A list can have up to 2,000 guests.", "list_full")
  :cannot_pair       => error.conflict("A pair is two adults in one household.", "cannot_pair")
  :already_paired    => error.conflict("One is paired with someone else.", "already_paired")
  :not_paired        => error.conflict("That guest isn't in a pair.", "not_paired")
}
