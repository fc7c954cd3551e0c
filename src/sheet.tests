import csv
import json
import keys
import server/scenarios
import ./scene {
  add_december_caller, add_user, close_month, post_account, post_calls, record, set_up,
  set_up_december, test_keys, with_server,
}

with scenarios, Keys, keys.KeyChecks = test_keys()

const header: Str = "account_id,name,calls,billed_seconds,total,rounding,amount_due"

test "finance downloads a period once it's closed" {
  with_server(() => {
    (ann, fay) = (set_up(), add_user("fay", "finance"))
    _ = ann.post("/accounts", `{"id":"007","name":"=1+1, \"Ltd\"","plan_id":"night"}`)
    _ = post_calls(ann, [
      record("a", "acme", "2027-01-10T21:59:59Z", 60),
      record("b", "acme", "2027-01-10T12:00:00Z", 61),
      record("c", "007", "2027-01-10T12:00:00Z", 60),
      record("d", "berlin", "2027-02-10T12:00:00Z", 60),
    ])

    expect fay.get("/periods/2027-01/sheet.csv").text_at("code") == "period_open"
    close_month(ann, "2027-01")
    sheet = fay.get("/periods/2027-01/sheet.csv")
    expect sheet.header("content-disposition").contains("period-2027-01.csv")
    expect sheet.bytes().starts_with("\u{feff}")  // `body` leaves the byte-order mark out.
    expect sheet.body.lines() == [
      header,
      `"'007","'=1+1, ""Ltd""","1","60","0.060000","half_up","0.06"`,
      "acme,acme Ltd,2,150,0.209000,half_up,0.21",
    ]
  })
}

test "a closed period with no calls has only the header" {
  with_server(() => {
    ann = add_user("ann", "staff")
    close_month(ann, "2026-12")
    for file in ["sheet.csv", "plain.csv"] {
      expect ann.get("/periods/2026-12/{file}").body.lines() == [header]
    }
  })
}

test "an id that a spreadsheet would take for a date or a time is marked" {
  with_server(() => {
    (ann, id) = (set_up(), each("MAR12", "SEPT2", "DEC-26", "1-Mar", "5PM"))
    _ = post_account(ann, id, "night")
    _ = post_calls(ann, [record("a", id, "2027-01-10T12:00:00Z", 60)])
    close_month(ann, "2027-01")
    expect ann.get("/periods/2027-01/sheet.csv").body.lines()[1].starts_with("\"'{id}\",")
  })
}

// ## The plain download
test "a program gets the sheet's rows with no marks" {
  with_server(() => {
    (ann, fay) = (set_up_december(), add_user("fay", "finance"))
    add_december_caller(ann, "007", "=Bond, J")
    early = fay.get("/periods/2026-12/plain.csv")
    expect early.status() == 409 and early.text_at("code") == "period_open"

    close_month(ann, "2026-12")
    lines: List<Text> = [
      header,
      `007,"=Bond, J",1,60,1.200000,half_up,1.20`,
      "acme-1,Acme,1,60,1.200000,half_up,1.20",
      "bob,Bob,1,60,1.200000,half_up,1.20",
    ]
    plain = fay.get("/periods/2026-12/plain.csv")
    expect plain.bytes() == "{lines.join("\r\n")}\r\n".bytes
    expect plain.header("content-type") == "text/csv; charset=utf-8"

    sheet = csv.rows(fay.get("/periods/2026-12/sheet.csv").body, ',')
    expect sheet[1..].map(row => copy row[0]).join(" ") == "'007 'acme-1 bob"
  })
}

// Closes December with a call for each of these ids and names, and reads both downloads.
fn expect_read_back(accounts: [(Text, Text)]) {
  ann = set_up_december()
  for (id, name) in accounts { add_december_caller(ann, id, name) }
  close_month(ann, "2026-12")

  plain = csv.rows(ann.get("/periods/2026-12/plain.csv").body, ',')
  sheet = csv.rows(ann.get("/periods/2026-12/sheet.csv").body, ',')
  expect plain.map(row => copy row[2..]) == sheet.map(row => copy row[2..])
  given = accounts + [("acme-1", "Acme"), ("bob", "Bob")]
  expect plain[1..].map(row => (copy row[0], copy row[1])) == given.sorted()
}

test "the plain download gives back what a spreadsheet or CSV would alter" {
  with_server(() => expect_read_back([
    ("ACC1042", "'quoted'"),
    ("-1", " spaces "),
    ("+44", "a \"b\", c"),
    ("@home", "one\r\ntwo\nthree\r"),
    ("1E5", "\u{feff}Zoë\t株"),
    ("0012", "\\."),
  ]))
}

test "the plain download gives back any name" (drawn: [Text; 6]) {
  // An account can't be given any other.
  names = drawn.filter(name => 1 <= name.char_count() <= 200 and not name.contains("\u{0}"))
  with_server(() => expect_read_back(List.filled_by(names.size, n => ("{n}", copy names[n]))))
}

test "a name that Postgres can't hold is refused" {
  with_server(() => {
    account = json.object().text("id", "a").text("name", "a\u{0}").text("plan_id", "night")
    expect set_up().post("/accounts", account.finish()).status() == 400
  })
}
