// Who is calling. Everyone who signs in may read, staff may also write, and the admin also hands
// out tokens.
import json { Json }
import keys
import sql { Row }
import server/auth
import server/http
import server/tables
import server/verbs

// In order of rank, since the library knows a role by its number.
pub type Role = finance | staff
pub Role is Json
pub Role is Row

// The admin has no row in the table, and outranks every Role.
const admin_rank = 2
pub type Admin = verbs.HasRole<Text, admin_rank>

pub type Users {}
Users is tables.Shared { name = "app_user" }

pub fn users(_: Admin) -> sql.Writable<Users, sql.Everyone> { Users.rows() }

data TokenOwner is Row { name: Text, role: Role }

// The admin's token is a setting. Every other is stored, as its hash.
pub fn sign_in(request: http.SignInRequest, admin_token: keys.Key) -> auth.SignIn<Text> {
  proof = auth.verify_key("ADMIN_TOKEN", request.bearer(), admin_token) catch e {
    return auth.key_unavailable(e)
  }

  if proof is not none {
    return auth.by_proof_lookup(proof, _ => :found("admin", admin_rank))
  }

  auth.by_hash(request.bearer(), hash => {
    owner = Users.whole().find_by_token<TokenOwner>("token_hash", hash) else return :unknown
    :found("user/{owner.name}", Int(owner.role))
  })
}
