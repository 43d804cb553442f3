// The tables, and the rules that the database itself keeps.
import server/db
import server/db_rules
import server/idempotency_sql

pub type Migrations {}

// At startup the server runs any of these that it hasn't run before. To change a table, add a step
// at the end, and never edit one that has run.
pub Migrations is db.Schema {
  steps = [
    // Another app has another id, so neither starts on the other's database.
    db.app_id("2651341a83a1528c"),
    idempotency_sql.create_table,
    db.step(
      "create_device",
      "create table device (name text primary key, token_hash bytea not null unique)",
    ),
    // `source` has no foreign key, since a document may arrive before it.
    db.step(
      "create_document",
      """
        create table document (
          id text primary key,
          device text not null references device,
          number bigint not null check (number >= 1),
          kind text not null,
          source text,
          written_at timestamptz not null,
          content jsonb not null,
          received_at timestamptz not null default now(),
          unique (device, number),
          check (id = device || '-' || number));
        create index document_by_source on document (source)
        """,
    ),
    db_rules.on_update("document_is_never_changed", "document", "false"),
    db_rules.on_delete("document_is_never_deleted", "document", "false"),
  ]
}
