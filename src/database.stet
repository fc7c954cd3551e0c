// The database as it is today. migrations.stet has the steps that build it, with each column's type
// and each rule's SQL. After adding a step, bring the lists below up to date. They're for reading,
// and database.tests compares them with what Postgres has.
import server/db
import server/db_group
import server/db_rules
import server/jobs_sql

part migrations

// Each table and its columns. The server library also has its own, whose names start with `st_`.
const tables: List<Text> = [
  // Who may sign in, apart from the admin.
  "app_user: name role token_hash",

  // Each correction that changes a plan adds one to its revision.
  "plan: id terms revision destinations",

  // A plan's destinations again, with a row for each prefix, for rating to look up.
  "rate: plan_id prefix destination peak_price off_peak_price minimum_seconds increment_seconds"
    + " connection_fee",

  // An account with its first plan, and its moves to others.
  "account: id name time_zone plan_id",
  "plan_change: account_id first_period plan_id",

  // An account's totals for a month, and the calls that they're the sums of.
  "statement: period account_id calls billed_seconds total_ticks rounding amount_due",
  "rated_call: id period account_id started_at duration_seconds billed_seconds pieces peak_price"
    + " off_peak_price charge_ticks called_number destination connection_fee",

  // A statement is outdated unless it has a row here with its plan's current revision.
  "rated_by: period account_id plan_id revision",

  // The statements that await re-rating, and how far each has got.
  "awaiting: period account_id next_page",

  // The closed months, and any names that they closed with and that have been corrected since.
  "closed_period: period outdated",
  "closed_name: period account_id name",

  // One row, which each of the ledger's writes locks to take its turn.
  "ledger_turn: turns",

  // How far a transaction has moved a statement's totals from the sums over its calls. It's empty
  // between transactions.
  "imbalance: period account_id calls billed_seconds ticks",
]

// The indexes, apart from those of keys and unique columns.
const indexes: List<Text> = [
  "rated_call_sums",      // finds the calls of a statement, or of a range of a month's accounts
  "rated_call_in_order",  // reads a page of a statement's calls
  "rated_by_account",     // finds the statements that a move or a new time zone may outdate
]

// The rules that Postgres checks before each commit, whichever program wrote the rows.
const rules: List<Text> = [
  // Every figure that finance gets for a statement follows from its calls. The first rule is a
  // trigger of our own, from the step "check_totals_by_difference". The rest are made by db_rules.
  "totals_are_sums_of_calls",
  "amount_due_is_total_rounded",

  // A call's record is kept for ever, or its id could be charged again.
  "call_is_never_deleted",
  "call_keeps_its_record",
  "call_keeps_its_number",

  // Nothing in a period changes while it's closed.
  "call_added_while_open",
  "call_changed_while_open",
  "statement_added_while_open",
  "statement_changed_while_open",
  "statement_deleted_while_open",
]
