// The tables, and the rules that the database itself enforces.
import server/db
import server/db_rules
import server/idempotency_sql

pub type Migrations {}

// At startup the server runs any of these that it hasn't run before. To change a table, add a step
// at the end, and never edit one that has run.
pub Migrations is db.Schema {
  steps = [
    // Another app has another id, so neither starts on the other's database.
    db.app_id("2d54d9ebda51d704"),
    idempotency_sql.create_table,
    db.step(
      "create_school",
      "create table school (id bigserial primary key, name text not null unique)",
    ),
    db.step(
      "create_account",
      """
        create table account (
          id bigserial primary key,
          name text not null,
          role text not null check (role in ('substitute', 'teacher', 'secretary', 'pay_office')),
          school_id bigint references school,
          token_hash bytea unique,
          check ((school_id is not null) = (role in ('teacher', 'secretary'))),
          unique (id, school_id));
        insert into account (name, role) values ('admin', 'pay_office')
        """,
    ),
    db.step(
      "create_holiday",
      """
        create table holiday (
          id bigserial primary key,
          school_id bigint references school,
          first_day date not null,
          last_day date not null,
          check (first_day <= last_day))
        """,
    ),
    db.step(
      "create_bell",
      """
        create table bell (
          school_id bigint not null references school,
          first_day date not null,
          period integer not null,
          starts integer not null,
          ends integer not null,
          check (starts < ends),
          primary key (school_id, first_day, period))
        """,
    ),
    db.step(
      "create_absence",
      """
        create table absence (
          id bigserial primary key,
          teacher_id bigint not null,
          school_id bigint not null,
          day date not null,
          period integer not null,
          reported_by bigint not null references account,
          foreign key (teacher_id, school_id) references account (id, school_id),
          unique (teacher_id, day, period));
        create index absence_by_day on absence (day, id);
        create index absence_by_school on absence (school_id, day, id)
        """,
    ),
    db.step(
      "create_entry",
      """
        create table entry (
          id bigserial primary key,
          substitute_id bigint not null references account,
          teacher_id bigint not null,
          school_id bigint not null,
          day date not null,
          period integer not null,
          starts integer not null,
          ends integer not null,
          status text not null default 'pending'
            check (status in ('pending', 'confirmed', 'rejected')),
          check (starts < ends),
          foreign key (teacher_id, school_id) references account (id, school_id),
          unique (teacher_id, day, period, substitute_id));
        create index entry_by_day on entry (day, id);
        create index entry_by_school on entry (school_id, day, id);
        create index entry_by_substitute on entry (substitute_id, day, id)
        """,
    ),
    db.step(
      "add_decisions",
      """
        alter table entry
          add column decided_by bigint references account,
          add column decided_at timestamptz
        """,
    ),
    // The ranges of one id let this do without the btree_gist extension. It's deferrable so that
    // it's checked at the end of a statement, which may move several periods at once.
    db.step(
      "forbid_double_pay",
      """
        create unique index one_substitute_a_period on entry (teacher_id, day, period)
          where status = 'confirmed';
        alter table entry add constraint one_place_at_a_time exclude using gist (
          int8range(substitute_id, substitute_id, '[]') with &&,
          tsrange(day + starts * interval '1 minute', day + ends * interval '1 minute') with &&)
          where (status = 'confirmed') deferrable
        """,
    ),
    db.step(
      "create_rates",
      """
        create table rates (
          first_day date primary key,
          daily_cents bigint not null,
          long_term_daily_cents bigint not null,
          full_day_minutes integer not null,
          long_term_days integer not null)
        """,
    ),
    db.step(
      "create_payroll",
      """
        create table payroll (
          id bigserial primary key,
          last_day date not null unique,
          closed_at timestamptz not null default now(),
          closed_by bigint not null references account);
        create table pay_line (
          payroll_id bigint not null references payroll,
          substitute_id bigint not null references account,
          day date not null,
          is_back_pay boolean not null,
          minutes integer not null,
          half_days integer not null,
          long_term_half_days integer not null,
          earned_cents bigint not null,
          paid_before_cents bigint not null,
          cents bigint not null,
          check (paid_before_cents + cents = earned_cents),
          primary key (payroll_id, substitute_id, day));
        create index pay_line_by_substitute on pay_line (substitute_id, day, payroll_id)
        """,
    ),
    // These are copies, since an absence or an entry may be withdrawn after a payroll lists it.
    db.step(
      "create_unmatched",
      """
        create table uncovered_period (
          payroll_id bigint not null references payroll,
          teacher_id bigint not null references account,
          school_id bigint not null references school,
          day date not null,
          period integer not null,
          primary key (teacher_id, day, period));
        create index uncovered_by_payroll on uncovered_period (payroll_id);
        create table unsupported_period (
          payroll_id bigint not null references payroll,
          entry_id bigint not null,
          substitute_id bigint not null references account,
          teacher_id bigint not null references account,
          school_id bigint not null references school,
          day date not null,
          period integer not null,
          reason text not null,
          primary key (entry_id, payroll_id));
        create index unsupported_by_payroll on unsupported_period (payroll_id)
        """,
    ),
    // A closed payroll never changes. Each of its rows records the transaction that added it, which
    // has to be the one that closed it.
    db.step(
      "add_closing_transaction",
      """
        alter table payroll add column closed_in xid8 not null default pg_current_xact_id(),
          add unique (id, closed_in);
        alter table pay_line add column added_in xid8 not null default pg_current_xact_id(),
          add foreign key (payroll_id, added_in) references payroll (id, closed_in);
        alter table uncovered_period add column added_in xid8 not null default pg_current_xact_id(),
          add foreign key (payroll_id, added_in) references payroll (id, closed_in);
        alter table unsupported_period add column added_in xid8 not null default pg_current_xact_id(),
          add foreign key (payroll_id, added_in) references payroll (id, closed_in)
        """,
    ),
    db_rules.on_update("payroll_is_final", "payroll", "false"),
    db_rules.on_delete("payroll_is_kept", "payroll", "false"),
    db_rules.on_update("pay_line_is_final", "pay_line", "false"),
    db_rules.on_delete("pay_line_is_kept", "pay_line", "false"),
    db_rules.on_update("uncovered_is_final", "uncovered_period", "false"),
    db_rules.on_delete("uncovered_is_kept", "uncovered_period", "false"),
    db_rules.on_update("unsupported_is_final", "unsupported_period", "false"),
    db_rules.on_delete("unsupported_is_kept", "unsupported_period", "false"),
    db.step(
      "index_pending_entries",
      "create index pending_by_substitute on entry (substitute_id) where status = 'pending'",
    ),
    // Lines can only be added along with their payroll, so these rules are checked once a close,
    // and not once a line.
    db_rules.on_insert(
      "payroll_ends_last",
      "payroll",
      "not exists (select 1 from payroll other where other.last_day > new.last_day)",
    ),
    db_rules.on_insert(
      "lines_know_what_was_paid",
      "payroll",
      """
        not exists (
          select 1 from pay_line line
          where line.payroll_id = new.id and line.paid_before_cents <> (
            select coalesce(sum(earlier.cents), 0) from pay_line earlier
            where earlier.substitute_id = line.substitute_id and earlier.day = line.day
              and earlier.payroll_id <> new.id))
        """,
    ),
    db_rules.on_insert(
      "lines_fit_their_payroll",
      "payroll",
      """
        not exists (
          select 1 from pay_line line
          where line.payroll_id = new.id and (line.day > new.last_day or line.is_back_pay <> (
            line.day <= (
              select coalesce(max(earlier.last_day), '-infinity') from payroll earlier
              where earlier.id <> new.id))))
        """,
    ),
    // Nothing can be moved out from under confirmed work, or onto it. A rule that read the entries
    // would slow every timesheet and confirmation, so main.stet has claims for the rest.
    db_rules.on_update("absence_is_final", "absence", "false"),
    db_rules.on_update("holiday_is_final", "holiday", "false"),
    db.step(
      "confirm_only_weekdays",
      """
        alter table entry add constraint confirmed_on_a_weekday
          check (status <> 'confirmed' or extract(isodow from day) <= 5)
        """,
    ),
    // The role has a column only so that a foreign key can ask for it.
    db.step("key_accounts_by_role", "alter table account add unique (id, school_id, role)"),
    db.step(
      "let_only_secretaries_decide",
      """
        alter table entry
          add column decider_role text not null default 'secretary' check (decider_role = 'secretary'),
          add constraint decided_by_someone check (status = 'pending' or decided_by is not null),
          drop constraint entry_decided_by_fkey,
          add constraint decided_by_its_secretary foreign key (decided_by, school_id, decider_role)
            references account (id, school_id, role)
        """,
    ),
    // An entry counts the times that it has become rejected. A payroll that lists it copies the
    // count, so that a later close can tell a new rejection from the one that was listed.
    db.step(
      "count_rejections",
      "alter table entry add column rejections bigint not null default 0",
    ),
    db.step(
      "count_listed_rejections",
      "alter table unsupported_period add column rejections bigint not null default 0",
    ),
    // Older entries kept only their last decision. This counts it as a new rejection if the entry
    // may have been paid since it was listed.
    db.step(
      "count_older_rejections",
      """
        update entry set rejections = 1
        where status = 'rejected'
          and exists (
            select 1 from unsupported_period listed join payroll later on later.id > listed.payroll_id
            where listed.entry_id = entry.id and listed.reason = 'rejected'
              and later.closed_at <= entry.decided_at)
          and exists (
            select 1 from pay_line line
            where line.substitute_id = entry.substitute_id and line.day = entry.day)
        """,
    ),
    // An older build would withdraw an absence without deleting these rows, so it could come back.
    db.step(
      "create_leave_day",
      """
        create table leave_day (
          teacher_id bigint not null,
          school_id bigint not null,
          day date not null,
          periods integer[] not null,
          reported_by bigint not null references account,
          foreign key (teacher_id, school_id) references account (id, school_id),
          primary key (teacher_id, day, reported_by));
        create index leave_day_by_school on leave_day (school_id, day)
        """,
    ).block_rollback(),
    db.step(
      "add_max_excused_days",
      "alter table rates add column max_excused_days integer not null default 5",
    ),
    // An older build would confirm an excused date, and take back the pay that an excuse brought.
    db.step(
      "create_excuse",
      """
        create table excuse (
          id bigserial primary key,
          substitute_id bigint not null references account,
          first_day date not null,
          last_day date not null,
          check (first_day <= last_day));
        create index excuse_by_substitute on excuse (substitute_id, id)
        """,
    ).block_rollback(),
    db_rules.on_update("excuse_is_final", "excuse", "false"),
    // A name can be corrected, so a payroll has a copy of each one that it shows. An older build
    // would close a payroll without them.
    db.step(
      "create_payroll_name",
      """
        create table payroll_name (
          payroll_id bigint not null,
          account_id bigint not null references account,
          name text not null,
          added_in xid8 not null default pg_current_xact_id(),
          foreign key (payroll_id, added_in) references payroll (id, closed_in),
          primary key (payroll_id, account_id))
        """,
    ).block_rollback(),
    db_rules.on_update("payroll_name_is_final", "payroll_name", "false"),
    db_rules.on_delete("payroll_name_is_kept", "payroll_name", "false"),
    db_rules.on_insert(
      "payroll_has_its_names",
      "payroll",
      """
        not exists (
          select substitute_id from pay_line where payroll_id = new.id
          union select teacher_id from uncovered_period where payroll_id = new.id
          union select substitute_id from unsupported_period where payroll_id = new.id
          union select teacher_id from unsupported_period where payroll_id = new.id
          except select account_id from payroll_name where payroll_id = new.id)
        """,
    ),
    // No name has changed yet, so these are the ones that the payrolls were closed with. This comes
    // after the rule, so that an older build can't add a payroll that it misses.
    db.step(
      "name_older_payrolls",
      """
        insert into payroll_name (payroll_id, account_id, name, added_in)
        select payroll.id, account.id, account.name, payroll.closed_in
        from (
          select payroll_id, substitute_id as account_id from pay_line
          union select payroll_id, teacher_id from uncovered_period
          union select payroll_id, substitute_id from unsupported_period
          union select payroll_id, teacher_id from unsupported_period) shown
          join payroll on payroll.id = shown.payroll_id
          join account on account.id = shown.account_id
        """,
    ),
    // Postgres takes a unique column for a key, unless its index is partial. Changing a key
    // conflicts with every transaction that adds a row that refers to the account, as a close does.
    db.step(
      "token_is_not_a_key",
      """
        alter table account drop constraint account_token_hash_key;
        create unique index account_token_hash_key on account (token_hash) where token_hash is not null
        """,
    ).ignorable(),
    // These rows are only there to be locked. See turns.stet.
    db.step(
      "create_turn",
      "create table turn (name text primary key); insert into turn values ('payrolls')",
    ),
    // An older build wouldn't wait for this turn, so its report could miss a day that's being
    // added.
    db.step("add_leaves_turn", "insert into turn values ('leaves')").block_rollback(),
  ]
}
