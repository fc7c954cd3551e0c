// How the database came to be as it is, a step at a time. Some steps undo earlier ones, so see
// database.stet for what's in force. The tests check every statement in the program against these.
part of database

pub type Migrations {}

// At startup the server runs any of these that it hasn't run before. To change a table, add a step
// at the end, and never edit one that has run.
pub Migrations is db.Schema {
  steps = [
    db.app_id("9067df57d1273678"),
    db.step(
      "create_app_user",
      """
        create table app_user (
          name text primary key,
          role text not null,
          token_hash bytea not null unique)
        """,
    ),
    db.step(
      "create_plan",
      """
        create table plan (id text primary key, terms jsonb not null)
        """,
    ),
    db.step(
      "create_account",
      """
        create table account (
          id text primary key,
          name text not null,
          time_zone text not null,
          plan_id text not null references plan)
        """,
    ),
    db_group.create_table,
    db.step(
      "create_ledger",
      """
        create table ledger_turn (turns bigint not null);
        insert into ledger_turn values (0);
        create table statement (
          period text not null,
          account_id text not null references account,
          calls bigint not null,
          billed_seconds bigint not null,
          total_ticks bigint not null,
          rounding text not null,
          amount_due numeric(18, 2) not null,
          primary key (period, account_id));
        create table rated_call (
          id text primary key,
          period text not null,
          account_id text not null,
          started_at timestamptz not null,
          duration_seconds bigint not null,
          billed_seconds bigint not null,
          pieces jsonb not null,
          peak_price numeric(10, 6) not null,
          off_peak_price numeric(10, 6) not null,
          charge_ticks bigint not null,
          foreign key (period, account_id) references statement);
        create index rated_call_by_statement on rated_call (period, account_id, id)
          include (charge_ticks)
        """,
    ),
    db.step(
      "create_closed_period",
      """
        create table closed_period (period text primary key)
        """,
    ),
    jobs_sql.create_calls_table,

    // This rule is dropped below.
    db_rules.always(
      "total_is_sum_of_charges",
      "statement",
      """
        total_ticks = (
          select coalesce(sum(charge_ticks), 0) from rated_call
          where period = statement.period and account_id = statement.account_id)
        """,
    ),
    db.step(
      "create_plan_change",
      """
        create table plan_change (
          account_id text not null references account,
          first_period text not null,
          plan_id text not null references plan,
          primary key (account_id, first_period))
        """,
    ),

    // Reports find a statement's calls by this index. The columns that it includes are left over
    // from a rule that has been dropped.
    db.step(
      "index_call_sums",
      """
        create index concurrently if not exists rated_call_sums on rated_call (period, account_id, id)
          include (billed_seconds, charge_ticks)
        """,
    ),
    db.step("drop_call_index", "drop index concurrently if exists rated_call_by_statement"),

    // "check_totals_by_difference" replaces this rule with a trigger of the same name.
    db_rules.always(
      "totals_are_sums_of_calls",
      "statement",
      """
        (calls, billed_seconds, total_ticks) = (
          select count(*), coalesce(sum(billed_seconds), 0), coalesce(sum(charge_ticks), 0)
          from rated_call where period = statement.period and account_id = statement.account_id)
        """,
    ),
    db_rules.drop("total_is_sum_of_charges"),
    db_rules.always(
      "amount_due_is_total_rounded",
      "statement",
      """
        amount_due * 100 = case rounding
          when 'down' then total_ticks / 600000
          when 'up' then total_ticks / 600000 + (total_ticks % 600000 > 0)::int
          when 'half_up' then total_ticks / 600000 + (total_ticks % 600000 >= 300000)::int
          when 'half_even' then total_ticks / 600000
            + (total_ticks % 600000 + total_ticks / 600000 % 2 > 300000)::int
          end
        """,
    ),

    // A call's record is kept for ever, or its id could be charged again.
    db_rules.on_delete("call_is_never_deleted", "rated_call", "false"),
    db_rules.on_update(
      "call_keeps_its_record",
      "rated_call",
      """
        (new.id, new.period, new.account_id, new.started_at, new.duration_seconds)
          = (old.id, old.period, old.account_id, old.started_at, old.duration_seconds)
        """,
    ),

    // Nothing in a period changes while it's closed.
    db_rules.on_insert(
      "call_added_while_open",
      "rated_call",
      "not exists (select 1 from closed_period where period = new.period)",
    ),
    db_rules.on_update(
      "call_changed_while_open",
      "rated_call",
      "not exists (select 1 from closed_period where period = new.period)",
    ),
    db_rules.on_insert(
      "statement_added_while_open",
      "statement",
      "not exists (select 1 from closed_period where period = new.period)",
    ),
    db_rules.on_update(
      "statement_changed_while_open",
      "statement",
      "not exists (select 1 from closed_period where period in (old.period, new.period))",
    ),
    db_rules.on_delete(
      "statement_deleted_while_open",
      "statement",
      "not exists (select 1 from closed_period where period = old.period)",
    ),

    // An older build would correct a plan and leave its revision as it was, so it mustn't start.
    db.step("add_plan_revision", "alter table plan add column revision bigint not null default 0")
      .block_rollback(),

    // These aren't columns of `statement`, since a move can change them while a period is closed.
    // The statements that are already saved get no row, since nobody knows what they were rated by.
    db.step(
      "create_rated_by",
      """
        create table rated_by (
          period text not null,
          account_id text not null,
          plan_id text not null,
          revision bigint not null,
          primary key (period, account_id),
          foreign key (period, account_id) references statement on delete cascade);
        create index rated_by_account on rated_by (account_id)
        """,
    ),
    db.step(
      "add_closed_period_outdated",
      "alter table closed_period add column outdated bigint not null default 0",
    ),
    db.step("add_called_number", "alter table rated_call add column called_number text"),
    db_rules.on_update(
      "call_keeps_its_number",
      "rated_call",
      "new.called_number is not distinct from old.called_number",
    ),

    // These can be large, so they aren't in `terms`, which is read for each account in a batch. An
    // older build would ignore them, and a call's number, so it mustn't start.
    db.step(
      "add_plan_destinations",
      "alter table plan add column destinations jsonb not null default '[]'",
    ).block_rollback(),

    // This follows from `plan.destinations`.
    db.step(
      "create_rate",
      """
        create table rate (
          plan_id text not null references plan,
          prefix text not null,
          destination text not null,
          peak_price numeric(10, 6) not null,
          off_peak_price numeric(10, 6) not null,
          minimum_seconds bigint,
          increment_seconds bigint,
          connection_fee numeric(10, 6) not null,
          primary key (plan_id, prefix))
        """,
    ),
    db.step(
      "add_call_destination",
      """
        alter table rated_call add column destination text,
          add column connection_fee numeric(10, 6) not null default 0
        """,
    ),

    // Reopening a period drops its rows.
    db.step(
      "create_closed_name",
      """
        create table closed_name (
          period text not null references closed_period on delete cascade,
          account_id text not null references account,
          name text not null,
          primary key (period, account_id))
        """,
    ),

    // The statement is one expression, so that only a query that spells it so can use this. In a
    // month that it hasn't analyzed, Postgres might otherwise search it all for one call's id.
    db.step(
      "index_calls_in_order",
      """
        create index concurrently if not exists rated_call_in_order
          on rated_call ((period || '/' || account_id), started_at, id)
        """,
    ),

    // Each statement's totals equal the sums over its calls, and go on doing so if every
    // transaction moves both by as much. That takes no longer to check for a large statement.
    // `imbalance` has the differences so far, and only has rows inside a transaction. Calls are
    // never deleted.
    // - `tip` adds to a statement's row in `imbalance`, as a weight tips a pair of scales.
    // - `weigh_statement` tips it by each change to its totals, and `weigh_calls` tips it the other
    //   way by each change to its calls.
    // - `check_balance` removes the row at the commit, and refuses that unless the row is all
    //   zeros. It turns off `enable_seqscan` to find the row by its key. Postgres would take the
    //   table for an empty one, and scan all of it for each statement that the transaction changed.
    db.step(
      "check_totals_by_difference",
      """
        create unlogged table imbalance (
          period text not null,
          account_id text not null,
          calls numeric not null,
          billed_seconds numeric not null,
          ticks numeric not null,
          primary key (period, account_id));

        create function tip(period text, account_id text, calls numeric, seconds numeric, ticks numeric)
        returns void language plpgsql as $$ begin
          insert into imbalance as so_far values ($1, $2, $3, $4, $5)
          on conflict on constraint imbalance_pkey do update set calls = so_far.calls + $3,
            billed_seconds = so_far.billed_seconds + $4, ticks = so_far.ticks + $5;
        end $$;

        create function weigh_statement() returns trigger language plpgsql
        set search_path from current as $$ begin
          if tg_op <> 'INSERT' then
            perform tip(old.period, old.account_id, -old.calls, -old.billed_seconds, -old.total_ticks);
          end if;
          if tg_op <> 'DELETE' then
            perform tip(new.period, new.account_id, new.calls, new.billed_seconds, new.total_ticks);
          end if;
          return null;
        end $$;

        create function weigh_calls() returns trigger language plpgsql
        set search_path from current as $$ begin
          if tg_op = 'INSERT' then
            perform tip(period, account_id, -count(*), -sum(billed_seconds), -sum(charge_ticks))
            from new_calls group by period, account_id;
          else
            perform tip(period, account_id, sum(sign), sum(sign * billed_seconds), sum(sign * charge_ticks))
            from (select 1 as sign, * from old_calls union all select -1, * from new_calls) as changed
            group by period, account_id;
          end if;
          return null;
        end $$;

        create function check_balance() returns trigger language plpgsql
        set search_path from current set enable_seqscan = off as $$ declare is_balanced boolean; begin
          delete from imbalance where period = new.period and account_id = new.account_id
          returning (calls, billed_seconds, ticks) = (0, 0, 0) into is_balanced;
          if is_balanced is not true then
            raise using errcode = '23R01', constraint = tg_name,
              message = 'the transaction would break the rule ' || tg_name;
          end if;
          return null;
        end $$;

        create trigger weigh_statement after insert or update or delete on statement
          for each row execute function weigh_statement();
        create trigger weigh_added_calls after insert on rated_call
          referencing new table as new_calls for each statement execute function weigh_calls();
        create trigger weigh_changed_calls after update on rated_call
          referencing old table as old_calls new table as new_calls
          for each statement execute function weigh_calls();
        create constraint trigger totals_are_sums_of_calls after insert on imbalance
          initially deferred for each row execute function check_balance()
        """,
    ),

    // This drops the rule that added up all of a statement's calls. The trigger above stays.
    db_rules.drop("totals_are_sums_of_calls"),

    // An older build would change the terms of a statement that's half re-rated, and not send it
    // back to its first call, so it mustn't start.
    db.step(
      "create_awaiting",
      """
        create table awaiting (
          period text not null,
          account_id text not null,
          next_page text,
          primary key (period, account_id));
        insert into awaiting (period, account_id)
        select distinct owner, value::jsonb ->> 'account_id' from st_jobs
        where queue = 'reratings' and status <> 'done'
        """,
    ).block_rollback(),
  ]
}
