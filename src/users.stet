// The admin hands out tokens to billing staff and to finance.
import json { Json }
import sql { Row }
import server/auth
import server/db { Page, Tx }
import server/http
import server/verbs { Verbs }
import ./access { Admin, Role }
import ./ids { Id }
import ./paging { Paging }

pub fn add_routes(edit router: http.Router<Text>) {
  router.change("PUT /users/:name", issue_token)
  router.change("DELETE /users/:name", remove_user)
  router.read("GET /users", list_users)
}

data Grant is Json { role: Role }

// Adds the user if they're new. Otherwise their last token stops working.
fn issue_token(admin: Admin, edit tx: Tx, name: Id, grant: Grant) -> http.Response {
  token = auth.new_token()
  tx.execute("""
    insert into {access.users(admin)} (name, role, token_hash)
    values ({name}, {grant.role}, {token.hash})
    on conflict (name) do update set role = excluded.role, token_hash = excluded.token_hash
    """)
  http.json_with_token(200, "token", token)
}

fn remove_user(admin: Admin, edit tx: Tx, name: Id) {
  tx.must_change("delete from {access.users(admin)} where name = {name}")
}

data User is Json, Row { name: Id, role: Role }

fn list_users(admin: Admin, paging: Paging) -> Page<User> {
  db.page<User>(access.users(admin), "name", paging.page())
}
