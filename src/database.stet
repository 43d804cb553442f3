// The tables, and the rules that the database itself keeps.
import server/db
import server/db_rules
import server/idempotency_sql

pub type Migrations {}

// At startup the server runs any of these that it hasn't run before. To change a table, add a step
// at the end, and never edit one that has run.
pub Migrations is db.Schema {
  steps = [
    // Another app has another id, so neither starts on the other's database.
    db.app_id("2651341a83a1528c"),
    idempotency_sql.create_table,
    db.step(
      "create_device",
      "create table device (name text primary key, token_hash bytea not null unique)",
    ),
    // `source` has no foreign key, since a document may arrive before it. `booked_at` says which
    // period it's in.
    db.step(
      "create_document",
      """
        create table document (
          id text primary key,
          device text not null references device,
          number bigint not null check (number >= 1),
          kind text not null,
          source text,
          written_at timestamptz not null,
          booked_at timestamptz not null check (booked_at >= written_at),
          content jsonb not null,
          received_at timestamptz not null default now(),
          unique (device, number),
          check (id = device || '-' || number));
        create index document_by_source on document (source)
        """,
    ),
    db_rules.on_update("document_is_never_changed", "document", "false"),
    db_rules.on_delete("document_is_never_deleted", "document", "false"),
    // The figures follow from the documents, and are rewritten in the transaction that adds one.
    db.step(
      "create_sales_order",
      """
        create table sales_order (
          id text primary key references document,
          customer text not null,
          written_at timestamptz not null,
          canceled_at timestamptz,
          is_open boolean not null);
        create index open_orders on sales_order (written_at, id) where is_open;
        create table order_line (
          order_id text not null references sales_order,
          product text not null,
          ordered bigint not null,
          delivered bigint not null,
          returned bigint not null,
          matched bigint not null,
          excess bigint not null,
          open bigint not null,
          canceled bigint not null,
          over_returned bigint not null,
          cause text,
          shares jsonb not null,
          primary key (order_id, product),
          check (matched + excess + returned - over_returned = delivered),
          check (matched + open + canceled = ordered))
        """,
    ),
    db.step("create_held", "create table held (id text primary key references document)"),
    db.step(
      "create_decision",
      """
        alter table order_line
          add billed bigint not null default 0,
          add collect_until bigint not null default 0;
        create index unsettled_lines on order_line (order_id, product)
          where excess - over_returned <> billed;
        create table decision (
          id bigserial primary key,
          order_id text not null,
          product text not null,
          action text not null,
          quantity bigint not null check (quantity >= 1),
          decided_at timestamptz not null default now(),
          foreign key (order_id, product) references order_line);
        create index decision_by_order on decision (order_id, id)
        """,
    ),
    db.step(
      "add_device_progress",
      """
        alter table device
          add reported_at timestamptz,
          add is_retired boolean not null default false,
          add last_number bigint not null default 0,
          add complete_through bigint not null default 0,
          add check (complete_through <= last_number)
        """,
    ),
    db.step(
      "create_period",
      """
        create table period (
          id bigint primary key,
          starts_at timestamptz unique references period (ends_at),
          ends_at timestamptz not null unique,
          closed_at timestamptz not null default now(),
          check (starts_at < ends_at),
          check ((starts_at is null) = (id = 1)))
        """,
    ),
    // This counts the documents themselves, so it doesn't rely on `complete_through`.
    db_rules.on_insert(
      "period_waits_for_every_device",
      "period",
      """
        not exists (
          select 1 from device
          where (device.is_retired or device.reported_at >= new.ends_at) is not true
            or device.last_number <> (select count(*) from document where document.device = device.name))
        """,
    ),
    db_rules.on_update("period_is_never_changed", "period", "false"),
    db_rules.on_delete("period_is_never_reopened", "period", "false"),
    db_rules.on_insert(
      "closed_period_gets_no_document",
      "document",
      "not exists (select 1 from period where period.ends_at > new.booked_at)",
    ),
    // Its one row is the lock that every write takes.
    db.step(
      "create_write_turn",
      "create table write_turn (id bigint primary key); insert into write_turn values (1)",
    ),
    db.step(
      "add_device_latest_date",
      "alter table device add latest_date timestamptz; update device set latest_date = reported_at",
    ),
    // A line's `billed` is its bills less its credits, and a bill may only take it up to the
    // excess. The step credit_may_take_back_a_bill replaces this check_billed, and has today's
    // limit for a credit. These are plain triggers, since a rule from db_rules would also run for
    // each line that an upload writes.
    db.step(
      "billed_follows_the_decisions",
      """
        create index decision_by_line on decision (order_id, product);
        create function check_billed() returns trigger language plpgsql as $$
        begin
          if (select billed from order_line where order_id = new.order_id and product = new.product) <> (
            select coalesce(sum(case action when 'bill' then quantity when 'credit' then -quantity end), 0)
            from decision where order_id = new.order_id and product = new.product)
          then raise 'a line''s billed has to be the sum of its decisions';
          end if;
          if tg_table_name = 'order_line' then
            if new.billed not between symmetric old.billed and new.excess - new.over_returned
            then raise 'a line''s billed may only move toward its excess';
            end if;
          end if;
          return null;
        end $$;
        create constraint trigger decision_is_counted after insert on decision
          initially deferred for each row execute function check_billed();
        create constraint trigger billed_is_decided after update of billed on order_line
          initially deferred for each row execute function check_billed()
        """,
    ),
    db_rules.on_update("decision_is_never_changed", "decision", "false"),
    db_rules.on_delete("decision_is_never_deleted", "decision", "false"),
    // The trigger stops a copy of an earlier version that's still running from writing figures. It
    // also runs for an insert that becomes an update. A check would tell the device 400, not 500.
    db.step(
      "add_order_rules_version",
      """
        alter table sales_order add rules_version bigint not null default 0;
        create function refuse_earlier_rules() returns trigger language plpgsql as $$
        begin
          raise 'a later version has upgraded the orders, so this copy has to be replaced';
        end $$;
        create trigger by_current_rules before insert on sales_order
          for each row when (new.rules_version < 1) execute function refuse_earlier_rules()
        """,
    ).block_rollback(),
    db.step(
      "index_order_by_rules",
      "create index concurrently if not exists order_by_rules on sales_order (rules_version, id)",
    ),
    // With no statistics, as just after a restore, each batch of the upgrade would scan these.
    db.step("analyze_before_upgrade", "analyze document, sales_order, order_line"),
    // The collation "C" sorts by code point. A foreign key would be checked for each of a close's
    // many rows, and neither periods nor lines are ever deleted.
    db.step(
      "create_statement_line",
      """
        create table statement_line (
          period_id bigint not null,
          customer text collate "C" not null,
          product text collate "C" not null,
          order_id text not null,
          ordered_at timestamptz not null,
          delivered bigint not null,
          returned bigint not null,
          matched bigint not null,
          billed bigint not null,
          to_invoice bigint not null check (to_invoice = matched + billed),
          unsettled bigint not null,
          primary key (period_id, customer, product, order_id));
        create index statement_line_by_order on statement_line (order_id)
        """,
    ),
    db_rules.on_update("statement_line_is_never_changed", "statement_line", "false"),
    db_rules.on_delete("statement_line_is_never_deleted", "statement_line", "false"),
    // A close only looks at the orders that need a statement, and clears that mark once they have
    // nothing left to show. Any later write to the order sets the mark again, and so does any
    // decision about it, by the step decision_needs_statement. Triggers do that, so that no route
    // and no other version can leave it out.
    db.step(
      "add_order_needs_statement",
      """
        alter table sales_order add needs_statement boolean not null default true;
        create function mark_changed_order() returns trigger language plpgsql as $$
        begin
          new.needs_statement := true;
          return new;
        end $$;
        create trigger change_needs_statement before update on sales_order
          for each row when (not old.needs_statement) execute function mark_changed_order()
        """,
    ),
    db.step(
      "index_orders_to_state",
      """
        create index concurrently if not exists orders_to_state on sales_order (customer collate "C")
        where needs_statement
        """,
    ),
    // A period has a row here once its statement is whole, and then that can gain no line.
    db.step(
      "create_statement",
      """
        create table statement (period_id bigint primary key references period);
        create function refuse_finished_statement() returns trigger language plpgsql as $$
        begin
          if exists (select 1 from added join statement using (period_id))
          then raise 'a closed period''s statement never changes';
          end if;
          return null;
        end $$;
        create trigger statement_gains_no_line after insert on statement_line
          referencing new table as added for each statement execute function refuse_finished_statement()
        """,
    ),
    db_rules.on_update("statement_is_never_changed", "statement", "false"),
    db_rules.on_delete("statement_is_never_deleted", "statement", "false"),
    // This stops a copy of an earlier version that's still running from closing a period.
    db_rules.on_insert(
      "period_closes_with_its_statement",
      "period",
      "exists (select 1 from statement where statement.period_id = new.id)",
    ).block_rollback(),
    db.step(
      "create_waiting",
      """
        create table waiting (
          period_id bigint not null,
          device text not null,
          number bigint not null,
          primary key (period_id, device, number));
        create trigger waiting_list_gains_no_document after insert on waiting
          referencing new table as added for each statement execute function refuse_finished_statement()
        """,
    ),
    db_rules.on_update("waiting_is_never_changed", "waiting", "false"),
    db_rules.on_delete("waiting_is_never_deleted", "waiting", "false"),
    db.step(
      "create_pair",
      """
        create table pair (spelling text collate "C" primary key, customer text collate "C" not null);
        create index pair_by_customer on pair (customer)
        """,
    ),
    db_rules.always(
      "no_spelling_is_a_customer",
      "pair",
      "not exists (select 1 from pair other where other.customer = pair.spelling)",
    ),
    // The pairs that stood as each period closed.
    db.step(
      "create_statement_pair",
      """
        create table statement_pair (
          period_id bigint not null,
          spelling text collate "C" not null,
          customer text collate "C" not null,
          primary key (period_id, spelling));
        create trigger statement_gains_no_pair after insert on statement_pair
          referencing new table as added for each statement execute function refuse_finished_statement()
        """,
    ),
    db_rules.on_update("statement_pair_is_never_changed", "statement_pair", "false"),
    db_rules.on_delete("statement_pair_is_never_deleted", "statement_pair", "false"),
    // This stops a copy of an earlier version from closing a period under the wrong names.
    db_rules.on_insert(
      "period_closes_with_its_pairs",
      "period",
      "(select count(*) from statement_pair where period_id = new.id) = (select count(*) from pair)",
    ),
    // This replaces the function of billed_follows_the_decisions, whose triggers call it. A credit
    // may take `billed` down to 0, or to the excess if that's below 0.
    db.step(
      "credit_may_take_back_a_bill",
      """
        create or replace function check_billed() returns trigger language plpgsql as $$
        begin
          if (select billed from order_line where order_id = new.order_id and product = new.product) <> (
            select coalesce(sum(case action when 'bill' then quantity when 'credit' then -quantity end), 0)
            from decision where order_id = new.order_id and product = new.product)
          then raise 'a line''s billed has to be the sum of its decisions';
          end if;
          if tg_table_name = 'order_line' then
            if new.billed not between least(old.billed, new.excess - new.over_returned, 0)
              and greatest(old.billed, new.excess - new.over_returned)
            then raise 'a line''s billed may only rise toward its excess, or fall toward that or 0';
            end if;
          end if;
          return null;
        end $$
        """,
    ),
    // Taking a bill back changes what's invoiced, even of an order that had nothing left to show.
    db.step(
      "decision_needs_statement",
      """
        create function mark_decided_order() returns trigger language plpgsql as $$
        begin
          update sales_order set needs_statement = true where id = new.order_id and not needs_statement;
          return null;
        end $$;
        create trigger decision_needs_statement after insert on decision
          for each row execute function mark_decided_order()
        """,
    ),
  ]
}
