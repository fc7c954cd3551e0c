import keys
import server/scenarios { anonymous }
import ./scene { add_user, admin, test_keys, with_server }

with scenarios, Keys, keys.KeyChecks = test_keys()

test "only the admin hands out tokens, and a new token ends the last one" {
  with_server(() => {
    (ann, grant) = (add_user("ann", "staff"), `{"role":"staff"}`)
    expect anonymous().put("/users/bo", grant).status() == 401
    expect ann.put("/users/bo", grant).status() == 403
    expect admin().put("/users/ann", grant).status() == 200
    expect ann.put("/users/bo", grant).status() == 401
  })
}
