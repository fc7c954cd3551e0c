// Correcting an account's name, which a closed period doesn't follow.
part of ledger

// The name that an account had when a period closed, if it's been corrected since.
pub type ClosedNames {}
ClosedNames is tables.Shared { name = "closed_name" }

pub fn closed_names() -> sql.Rows<ClosedNames> { ClosedNames.rows().read_only() }

// A closed period's downloads mustn't change, so it keeps the first name that's replaced.
pub fn correct_name(edit tx: Tx, account_id: Id, name: Str) {
  claim before Tx.execute { take_turn returned _ }

  take_turn(edit tx)
  tx.execute("""
    insert into {ClosedNames.rows()} (period, account_id, name)
    select period, account_id, account.name
    from {ClosedPeriods.rows()} join {statements()} using (period)
      join account on account.id = statement.account_id
    where account_id = {account_id} and account.name <> {name}
    on conflict (period, account_id) do nothing
    """)
  tx.execute("update account set name = {name} where id = {account_id}")
}
