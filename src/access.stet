// Who is calling, and which rows they may reach. A statement takes each table from one of these
// functions, and the library adds the wedding's condition, so a handler can't forget it.

import error
import keys
import sql { Row }
import server/auth
import server/db { Tx }
import server/http { MaybeStaff, Staff }
import server/tables
import server/verbs

// ## Callers

// In order of rank, since the library knows a role by its number. The calligrapher is its `Staff`.
pub type Role = couple | calligrapher

// Who has signed in. For a couple, it has the hash of the token that they used.
pub type Identity { id: Text, token_hash: [u8; 32]? = none }

data TokenOwner is Row { id: Int }

// The calligrapher's token is a setting. A couple's is stored, as its hash, and signs them in under
// their wedding's id.
pub fn sign_in(request: http.SignInRequest, calligrapher_token: keys.Key) -> auth.SignIn<Identity> {
  proof = auth.verify_key("CALLIGRAPHER_TOKEN", request.bearer(), calligrapher_token) catch e {
    return auth.key_unavailable(e)
  }

  if proof is not none {
    return auth.by_proof_lookup_with_id(
      proof,
      _ => :found(Identity { id: "calligrapher" }, Int(Role.calligrapher)),
      it => copy it.id,
    )
  }

  auth.by_hash_with_id(
    request.bearer(),
    hash => {
      owner = Weddings.whole().find_by_token<TokenOwner>("token_hash", hash) else return :unknown
      :found(Identity { id: "{owner.id}", token_hash: hash }, Int(Role.couple))
    },
    it => copy it.id,
  )
}

data CurrentToken is Row { token_hash: [u8; 32]? }

// A request can wait for seconds after it has signed in, for its body, a connection or a lock. So a
// couple's token is checked again, against their wedding as the request's own transaction finds it.
fn check_token(identity: Identity, current: CurrentToken?) {
  if not (current is some(it) and it.token_hash == identity.token_hash) {
    fail error.new(401, "That token has been replaced.")
  }
}

data InWedding { wedding_id: Int }

// The couple whose wedding is in the path, or their calligrapher.
pub check Party { pub readonly wedding_id: Int, pub readonly role: Role, owner: auth.Owner }

pub Party is verbs.Caller<Identity> {
  checks = ["party"]
  fn admit(take by: MaybeStaff<Identity>, given: InWedding, edit tx: Tx) -> Party {
    party = party_of(by, given.wedding_id)
    if party.role == :couple {
      check_token(by.caller.id, tx.one<CurrentToken>("select token_hash from {party.wedding()}"))
    }

    party
  }
}

fn party_of(by: MaybeStaff<Identity>, wedding_id: Int) -> Party {
  claim if succeeds {
    result.wedding_id == wedding_id and (result.role == :calligrapher) == (by.staff is not none)
  }

  // The rows that it reaches are that wedding's.
  claim if succeeds { result.owner.id == "{wedding_id}" }

  // A couple is let in to their own wedding, and to no other.
  claim if by.staff is none {
    succeeds == (by.caller.owner() returns own and own.id == "{wedding_id}")
  }

  if by.staff is some(staff) {
    return Party { wedding_id, role: :calligrapher, owner: http.owner_for(staff, "{wedding_id}") }
  }

  // Another couple's wedding looks as if it didn't exist.
  owner = by.caller.owner()
  if owner.id != "{wedding_id}" { fail error.not_found() }
  Party { wedding_id, role: :couple, owner }
}

// The couple alone. Their edits can cost them money, so the calligrapher can't make one for them.
pub check Couple { pub readonly party: Party } where party.role == :couple

pub Couple is verbs.Caller<Identity> {
  checks = ["party", "couple"]
  fn admit(take by: MaybeStaff<Identity>, given: InWedding, edit tx: Tx) -> Couple {
    if by.staff is not none { fail error.forbidden("Only the couple can edit their list.") }
    party = party_of(by, given.wedding_id)

    // With the lock, the token can't be replaced until their edit has been saved.
    current = tx.one<CurrentToken>("select token_hash from {party.wedding()} for no key update")
    check_token(by.caller.id, current)
    Couple { party }
  }
}

// The calligrapher, at work on the wedding in the path.
pub check Calligrapher { pub readonly party: Party } where party.role == :calligrapher

pub Calligrapher is verbs.Caller<Identity> {
  checks = ["party", "calligrapher"]
  fn admit(
    take by: MaybeStaff<Identity>,
    given: InWedding,
    edit _tx: verbs.NoDatabase,
  ) -> Calligrapher {
    if by.staff is none { fail error.forbidden("Only the calligrapher can do that.") }
    Calligrapher { party: party_of(by, given.wedding_id) }
  }
}

// ## Tables

pub type Weddings {}

Weddings is tables.OfMember {
  name = "wedding"
  member_column = "id"
  fixed = ["redo_fee_cents"]
}

pub fn all_weddings(calligrapher: Staff<Identity>) -> sql.Writable<Weddings, sql.Everyone> {
  Weddings.whole().for_staff(calligrapher)
}

pub fn Party.wedding(self) -> sql.Writable<Weddings> { Weddings.writable(@owner) }

pub type Households {}

Households is tables.OfMember {
  name = "household"
  member_column = "wedding_id"
}

pub fn Party.households(self) -> sql.Writable<Households> { Households.writable(@owner) }

pub type Guests {}

Guests is tables.OfMember {
  name = "guest"
  member_column = "wedding_id"
}

pub fn Party.guests(self) -> sql.Writable<Guests> { Guests.writable(@owner) }

pub type Pairs {}

Pairs is tables.OfMember {
  name = "pair"
  member_column = "wedding_id"
}

pub fn Party.pairs(self) -> sql.Writable<Pairs> { Pairs.writable(@owner) }

pub type PastEdits {}

PastEdits is tables.OfMember {
  name = "past_edit"
  member_column = "wedding_id"
  fixed = ["summary", "made_at"]
}

pub fn Party.past_edits(self) -> sql.Rows<PastEdits> { PastEdits.readable(@owner) }
pub fn Couple.new_edits(self) -> sql.Writable<PastEdits> { PastEdits.writable(@party.owner) }

pub type Envelopes {}

Envelopes is tables.OfMember {
  name = "envelope"
  member_column = "wedding_id"
  outlives = ["guest_ids"]  // An array can't have a foreign key, so a rule keeps it current.
}

pub fn Party.envelopes(self) -> sql.Writable<Envelopes> { Envelopes.writable(@owner) }

pub type Letterings {}

Letterings is tables.OfMember {
  name = "lettering"
  member_column = "wedding_id"
  outlives = ["household_id", "guest_ids"]  // The paper is still there when they've gone.
}

pub fn Party.letterings(self) -> sql.Writable<Letterings> { Letterings.writable(@owner) }

pub type Charges {}

Charges is tables.OfMember {
  name = "charge"
  member_column = "wedding_id"
}

pub fn Party.charges(self) -> sql.Writable<Charges> { Charges.writable(@owner) }

pub type Waivers {}

Waivers is tables.OfMember {
  name = "waiver"
  member_column = "wedding_id"

  // It stays with its lettering.
  outlives = ["household_id", "guest_ids", "spares", "reused_from", "starts"]
}

pub fn Party.waivers(self) -> sql.Writable<Waivers> { Waivers.writable(@owner) }
