// Who is calling, and which rows they may reach. A statement takes each table from one of these
// functions, and the library adds the owner's condition, so a handler can't forget it.

import keys
import sql
import server/auth
import server/http { Staff }
import server/tables

// ## Callers

// In order of rank, since the library knows a role by its number. The calligrapher is its `Staff`.
pub type Role = couple | calligrapher

// The calligrapher's token is a setting.
pub fn sign_in(request: http.SignInRequest, calligrapher_token: keys.Key) -> auth.SignIn<Text> {
  proof = auth.verify_key("CALLIGRAPHER_TOKEN", request.bearer(), calligrapher_token) catch e {
    return auth.key_unavailable(e)
  }

  auth.by_proof_lookup(proof, _ => :found("calligrapher", Int(Role.calligrapher)))
}

// ## Tables

pub type Weddings {}

Weddings is tables.OfMember {
  name = "wedding"
  member_column = "id"
  fixed = ["redo_fee_cents"]
}

pub fn all_weddings(calligrapher: Staff<Text>) -> sql.Writable<Weddings, sql.Everyone> {
  Weddings.whole().for_staff(calligrapher)
}
