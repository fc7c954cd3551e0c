// The admin hands out tokens to billing staff and to finance.
import json { Json }
import server/auth
import server/db { Tx }
import server/http
import server/verbs { Verbs }
import ./access { Admin, Role }
import ./ids { Id }

pub fn add_routes(edit router: http.Router<Text>) { router.change("PUT /users/:name", issue_token) }

data Grant is Json { role: Role }

// Adds the user if they're new. Otherwise their last token stops working.
fn issue_token(admin: Admin, edit tx: Tx, name: Id, grant: Grant) -> http.Response {
  token = auth.new_token()
  tx.execute("""
    insert into {access.users(admin)} (name, role, token_hash)
    values ({name}, {grant.role}, {token.hash})
    on conflict (name) do update set role = excluded.role, token_hash = excluded.token_hash
    """)
  http.json_with_token(200, "token", token)
}
