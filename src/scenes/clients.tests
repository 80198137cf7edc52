// The calls that scenes make to the server, as the calligrapher and as a couple.
import json
import server/scenarios { Reply, TestClient, as_user }
import server/test_db
import ../bill { Bill }
import ../edits { Edit }
import ../ids { GuestId, HouseholdId }
import ../main { calligrapher_token }
import ../pairs { Pair }
import ../progress { EnvelopeView, Queue }
import ../samples { address_of, named, phrase_of }
import ../wording { Form }

pub fn with_token(name: Str, token: Str) -> TestClient {
  as_user(name).with_header("authorization", "Bearer {token}")
}

pub fn calligrapher() -> TestClient { with_token("calligrapher", calligrapher_token) }

// One wedding, and its couple.
pub data Clients { couple: TestClient, path: Text }

pub fn add_wedding(name: Str = "ann", fee_cents: Int = 450) -> Clients {
  body = json.object().put("name", name).put("redo_fee_cents", fee_cents).finish()
  path = "/weddings/{calligrapher().post("/weddings", body).int_at("id")}"
  Clients {
    couple: with_token(name, calligrapher().post("{path}/token", "").text_at("token")),
    path,
  }
}

pub fn decoded<T: json.Json + Owned>(body: Str) -> T {
  json.decode<T>(body) catch e { panic("the reply doesn't fit: {e}") }
}

pub fn conflict(reply: Reply) -> Text {
  expect reply.status() == 409
  reply.text_at("code")
}

// ## Edits

pub fn Clients.send(self, change: Str) -> Reply { @couple.post("{@path}/edits", change) }

pub fn Clients.make(self, change: Edit) -> Reply {
  reply = @send(json.encode(change))
  expect reply.status() == 201
  reply
}

// Returns the household's id and its guests'.
pub fn Clients.invite(self, names: [Str], address: Str) -> (HouseholdId, List<GuestId>) {
  reply = @make(:add_household(edits.AddHousehold {
    address: address_of(address),
    guests: names.map(name => named(name)),
  }))

  (HouseholdId(reply.int_at("household_id")), decoded<List<GuestId>>(reply.json_at("guest_ids")))
}

pub fn Clients.readdress(self, household_id: HouseholdId, address: Str) -> Reply {
  @make(:correct_address(edits.CorrectAddress { household_id, address: address_of(address) }))
}

pub fn Clients.rename(self, guest_id: Int, name: Str) -> Reply {
  @make(:correct_name(edits.CorrectName { guest_id: GuestId(guest_id), name: named(name) }))
}

pub fn Clients.join(self, household_id: HouseholdId, into_household_id: HouseholdId) -> Reply {
  @make(:join_households(edits.JoinHouseholds { household_id, into_household_id }))
}

pub fn Clients.divide(
  self,
  household_id: HouseholdId,
  guest_ids: [GuestId],
  family_name: Str? = none,
) -> HouseholdId {
  divided = edits.DivideHousehold {
    household_id,
    guest_ids,
    family_name: family_name.map(it => phrase_of(it)),
  }

  HouseholdId(@make(:divide_household(divided)).int_at("household_id"))
}

pub fn Clients.pair(self, first_guest_id: GuestId, second_guest_id: GuestId, form: Form) -> Reply {
  @send(json.encode(Edit.pair_guests(Pair { first_guest_id, second_guest_id, form })))
}

pub fn Clients.unpair(self, guest_id: GuestId) -> Reply {
  @send(json.encode(Edit.unpair_guest(edits.UnpairGuest { guest_id })))
}

// ## Lettering

pub fn start_request(view: EnvelopeView, accepts_too_wide: Bool = false) -> Text {
  json.object()
    .put("household_id", view.household_id)
    .put("version", view.version)
    .put("accepts_too_wide", accepts_too_wide)
    .finish()
}

pub fn Clients.start(self, view: EnvelopeView, accepts_too_wide: Bool = false) -> Reply {
  calligrapher().post("{@path}/letterings", start_request(view, accepts_too_wide))
}

pub fn Clients.finish(self, lettering_id: Int) {
  expect calligrapher().post("{@path}/letterings/{lettering_id}/finish", "").status() == 204
}

pub fn Clients.ink_next(self) { @finish(@start(@queue().items[0]).int_at("lettering_id")) }

// Returns the household, whose envelope is finished.
pub fn Clients.invite_and_ink(self, name: Str, address: Str) -> HouseholdId {
  (id, _) = @invite([name], address)
  view = @envelopes().first_where(it => it.household_id == id) else panic("it has an envelope")
  @finish(@start(view).int_at("lettering_id"))
  id
}

pub fn Clients.try_ruin(self, lettering_id: Int) -> Reply {
  calligrapher().post("{@path}/letterings/{lettering_id}/ruin", "")
}

pub fn Clients.ruin(self, lettering_id: Int) { expect @try_ruin(lettering_id).status() == 204 }

pub fn Clients.withdraw(self, lettering_id: Int) {
  expect calligrapher().delete("{@path}/letterings/{lettering_id}").status() == 204
}

// ## How things stand

pub fn Clients.get(self, part: Str) -> Reply { @couple.get("{@path}/{part}") }

pub fn Clients.envelopes(self) -> List<EnvelopeView> {
  decoded<List<EnvelopeView>>(@get("envelopes").json_at("items"))
}

pub fn Clients.statuses(self) -> List<progress.Status> { @envelopes().map(view => view.status) }

pub fn Clients.queue(self) -> Queue { decoded<Queue>(calligrapher().get("{@path}/queue").body) }

pub fn Clients.set_aside(self) -> List<Int> { @queue().set_aside.map(it => Int(it.lettering_id)) }

pub fn Clients.bill(self) -> Bill { decoded<Bill>(@get("redos").body) }

// Returns what's charged, and what's pending.
pub fn Clients.totals(self) -> (Int, Int) {
  bill = @bill()
  (bill.charged_cents, bill.pending_cents)
}

pub fn Clients.causes(self) -> List<Int> { @bill().items.map(item => Int(item.caused_by.id)) }

pub fn Clients.has_no_redos(self) -> Bool {
  @bill() == Bill { items: [], fee_cents: 450, charged_cents: 0, pending_cents: 0 }
}

pub fn rows_of_first_wedding() -> List<List<Text?>> {
  test_db.rows(`
    select wedding::text from wedding where id = 1
    union all select household::text from household where wedding_id = 1
    union all select guest::text from guest where wedding_id = 1
    union all select pair::text from pair where wedding_id = 1
    union all select past_edit::text from past_edit where wedding_id = 1
    union all select envelope::text from envelope where wedding_id = 1
    union all select lettering::text from lettering where wedding_id = 1
    union all select charge::text from charge where wedding_id = 1
    union all select waiver::text from waiver where wedding_id = 1
    order by 1
    `)
}
