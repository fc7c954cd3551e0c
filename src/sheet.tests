import keys
import server/scenarios
import ./scene { add_user, post_account, post_calls, record, set_up, test_keys, with_server }

with scenarios, Keys, keys.KeyChecks = test_keys()

const header: Str = "account_id,name,calls,billed_seconds,total,rounding,amount_due"

test "finance downloads a period once it's closed" {
  with_server(() => {
    (ann, fay) = (set_up(), add_user("fay", "finance"))
    _ = ann.post("/accounts", `{"id":"007","name":"=1+1, \"Ltd\"","plan_id":"night"}`)
    _ = post_calls(ann, [
      record("a", "acme", "2027-01-10T21:59:59Z", 60),
      record("b", "acme", "2027-01-10T12:00:00Z", 61),
      record("c", "007", "2027-01-10T12:00:00Z", 60),
      record("d", "berlin", "2027-02-10T12:00:00Z", 60),
    ])

    expect fay.get("/periods/2027-01/sheet.csv").text_at("code") == "period_open"
    _ = ann.post("/periods/2027-01/close", "")
    sheet = fay.get("/periods/2027-01/sheet.csv")
    expect sheet.header("content-disposition").contains("period-2027-01.csv")
    expect sheet.bytes().starts_with("\u{feff}")  // `body` leaves the byte-order mark out.
    expect sheet.body.lines() == [
      header,
      `"'007","'=1+1, ""Ltd""","1","60","0.060000","half_up","0.06"`,
      "acme,acme Ltd,2,150,0.209000,half_up,0.21",
    ]
  })
}

test "a closed period with no calls has only the header" {
  with_server(() => {
    ann = add_user("ann", "staff")
    _ = ann.post("/periods/2026-12/close", "")
    expect ann.get("/periods/2026-12/sheet.csv").body.lines() == [header]
  })
}

test "an id that a spreadsheet would take for a date or a time is marked" {
  with_server(() => {
    (ann, id) = (set_up(), each("MAR12", "SEPT2", "DEC-26", "1-Mar", "5PM"))
    _ = post_account(ann, id, "night")
    _ = post_calls(ann, [record("a", id, "2027-01-10T12:00:00Z", 60)])
    _ = ann.post("/periods/2027-01/close", "")
    expect ann.get("/periods/2027-01/sheet.csv").body.lines()[1].starts_with("\"'{id}\",")
  })
}
