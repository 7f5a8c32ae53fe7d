// The tables, and the rules that the database itself keeps.
import server/db
import server/db_group
import server/db_rules
import server/idempotency_sql
import server/jobs_sql
import server/members_sql
import server/session_sql

// Each of these is part of two steps, so it mustn't be edited either.
const remote_vote_is_allowed: Literal = """
  exists (select 1 from person where id = new.member_id and confirmed_at is not null)
  and exists (select 1 from division where id = new.division_id and new.cast_at < closes_at)
  """

// `now()` stops a vote from being backdated. It's when the transaction began, so a vote that's
// timed in the window can still commit just after it.
const remote_vote_is_in_order: Literal = """
  exists (select 1 from person where id = new.member_id and confirmed_at is not null)
  and exists (
    select 1 from division
    where id = new.division_id and new.cast_at < closes_at and now() < closes_at)
  and not exists (select 1 from result where division_id = new.division_id)
  """

pub type Migrations {}

// At startup the server runs any of these that it hasn't run before. To change a table, add a step
// at the end, and never edit one that has run. README.md lists the releases.
pub Migrations is db.Schema {
  steps = [
    // ## The first release

    db.app_id("468a3b83910e9ce0"),
    db.step(
      "create_division",
      """
        create table division (
          id bigserial primary key,
          question text not null,
          opened_at timestamptz not null,
          closes_at timestamptz not null,
          constraint window_has_length check (closes_at > opened_at))
        """,
    ),
    members_sql.create_table,
    session_sql.create_table,
    idempotency_sql.create_table,
    db.step(
      "create_person",
      """
        create table person (
          id bigserial primary key,
          name text not null,
          email text not null unique,
          role text not null check (role in ('member', 'teller', 'clerk')),
          account_id text unique references st_member)
        """,
    ),
    jobs_sql.create_calls_table,
    members_sql.create_email_code_table,
    db.step("add_person_confirmed_at", "alter table person add column confirmed_at timestamptz"),
    db.step(
      "add_division_opened_by",
      "alter table division add column opened_by bigint not null references person",
    ),
    db_group.create_table,
    db.step(
      "create_remote_vote",
      """
        create table remote_vote (
          division_id bigint not null references division,
          member_id bigint not null references person,
          name text not null,
          side text not null check (side in ('aye', 'no', 'abstain')),
          cast_at timestamptz not null,
          primary key (division_id, member_id))
        """,
    ),
    db.step(
      "create_lobby_vote",
      """
        create table lobby_vote (
          division_id bigint not null references division,
          member_id bigint not null references person,
          name text not null,
          side text not null check (side in ('aye', 'no', 'abstain')),
          teller_id bigint not null references person,
          recorded_at timestamptz not null,
          primary key (division_id, member_id))
        """,
    ),
    db.step(
      "create_result",
      """
        create table result (
          division_id bigint primary key references division,
          ayes bigint not null,
          noes bigint not null,
          abstentions bigint not null,
          published_by bigint not null references person,
          published_at timestamptz not null);
        create table listed_vote (
          division_id bigint not null references result,
          member_id bigint not null references person,
          name text not null,
          side text not null check (side in ('aye', 'no', 'abstain')),
          manner text not null check (manner in ('in_person', 'remotely')),
          primary key (division_id, member_id))
        """,
    ),

    // ledger.stet's proofs don't cover other programs, or a statement that's typed by hand. So the
    // database guards the record too.
    db_rules.on_update("division_is_fixed", "division", "false"),
    db_rules.on_update("result_is_final", "result", "false"),
    db_rules.on_delete("result_is_kept", "result", "false"),
    db_rules.on_update("listed_vote_is_final", "listed_vote", "false"),
    db_rules.on_delete("listed_vote_is_kept", "listed_vote", "false"),
    // With the totals final, this also stops a name from being added later.
    db_rules.always(
      "totals_match_list",
      "result",
      """
        ayes = (select count(*) from listed_vote where division_id = result.division_id and side = 'aye')
        and noes = (select count(*) from listed_vote where division_id = result.division_id and side = 'no')
        and abstentions =
          (select count(*) from listed_vote where division_id = result.division_id and side = 'abstain')
        """,
    ),
    db_rules.on_insert("remote_vote_is_allowed", "remote_vote", remote_vote_is_allowed),
    db_rules.on_update("changed_vote_is_allowed", "remote_vote", remote_vote_is_allowed),
    db.step(
      "add_person_is_active",
      "alter table person add column is_active boolean not null default true",
    ),
    db_rules.on_update(
      "a_clerk_remains",
      "person",
      """
        old.role <> 'clerk'
        or exists (select 1 from person where role = 'clerk' and is_active and account_id is not null)
        """,
      message: "The chamber needs a clerk who can sign in.",
    ),
    members_sql.create_reset_table,

    // The votes behind a published list are as final as the list. No route overwrites a teller's
    // record or deletes a remote vote at any time.
    db_rules.on_insert(
      "record_precedes_result",
      "lobby_vote",
      "not exists (select 1 from result where division_id = new.division_id)",
    ),
    db_rules.on_update("record_is_not_overwritten", "lobby_vote", "false"),
    db_rules.on_delete(
      "striking_out_precedes_result",
      "lobby_vote",
      "not exists (select 1 from result where division_id = old.division_id)",
    ),
    db_rules.on_update(
      "remote_vote_is_not_moved",
      "remote_vote",
      "new.division_id = old.division_id and new.member_id = old.member_id",
    ),
    db_rules.on_delete("remote_vote_is_kept", "remote_vote", "false"),

    // Every record is listed as it was made, every remote voter is listed, and anyone who's listed
    // without a record cast that vote. The rules above then keep both the list and the votes.
    db_rules.on_insert(
      "list_matches_votes",
      "result",
      """
        not exists (
          select 1 from lobby_vote vote where vote.division_id = new.division_id
          and not exists (
            select 1 from listed_vote listed
            where listed.division_id = new.division_id and listed.member_id = vote.member_id
            and listed.name = vote.name and listed.side = vote.side and listed.manner = 'in_person'))
        and not exists (
          select 1 from remote_vote vote where vote.division_id = new.division_id
          and not exists (
            select 1 from listed_vote listed
            where listed.division_id = new.division_id and listed.member_id = vote.member_id))
        and not exists (
          select 1 from listed_vote listed where listed.division_id = new.division_id
          and not exists (
            select 1 from lobby_vote vote
            where vote.division_id = new.division_id and vote.member_id = listed.member_id)
          and not exists (
            select 1 from remote_vote vote
            where vote.division_id = new.division_id and vote.member_id = listed.member_id
            and vote.name = listed.name and vote.side = listed.side and listed.manner = 'remotely'))
        """,
      message: "The votes no longer match the list. Publish it again.",
    ),

    // A statement can give a row any time, so this goes by the clock too.
    db_rules.on_insert(
      "result_follows_window",
      "result",
      """
        exists (
          select 1 from division
          where id = new.division_id and closes_at <= new.published_at and closes_at <= clock_timestamp())
        """,
    ),

    // Each rule is paid for while the division is locked, so a remote vote has just one.
    db_rules.on_insert("remote_vote_is_in_order", "remote_vote", remote_vote_is_in_order),
    db_rules.on_update("changed_vote_is_in_order", "remote_vote", remote_vote_is_in_order),
    db_rules.drop("remote_vote_is_allowed"),
    db_rules.drop("changed_vote_is_allowed"),

    // ## The second release

    // A confirmation and an account belong to the address that they were made for.
    db_rules.on_update(
      "new_address_is_unclaimed",
      "person",
      "new.email = old.email or (new.confirmed_at is null and new.account_id is null)",
    ),

    // The newest division there was when they last stopped being an active member.
    db.step("add_person_last_division_id", "alter table person add column last_division_id bigint"),

    // An older build would sort a new list its own way, so it mustn't start.
    db.step("add_result_member_order", "alter table result add column member_order jsonb")
      .block_rollback(),

    // ## The third release

    // An older build would publish and show a result as if it had no terms, so it mustn't start.
    db.step(
      "add_division_terms",
      """
        alter table division
          add column terms jsonb,
          add column seats bigint,
          add constraint terms_have_seats check ((terms is null) = (seats is null))
        """,
    ).block_rollback(),
    db.step(
      "add_result_outcome",
      """
        alter table result
          add column outcome text check (outcome in ('carried', 'not_carried', 'no_quorum')),
          add column casting_vote text check (casting_vote in ('aye', 'no'))
        """,
    ),
    db.step(
      "create_certificate",
      """
        create table certificate (
          division_id bigint not null references division,
          teller_id bigint not null references person,
          name text not null,
          primary key (division_id, teller_id))
        """,
    ),

    // Once the result is published, its certificates are part of it.
    db_rules.on_insert(
      "certificate_is_in_order",
      "certificate",
      """
        exists (
          select 1 from division
          where id = new.division_id and terms is not null and closes_at <= clock_timestamp())
        and not exists (select 1 from result where division_id = new.division_id)
        """,
    ),
    db_rules.on_update("certificate_is_not_altered", "certificate", "false"),
    db_rules.on_delete(
      "published_certificate_is_kept",
      "certificate",
      "not exists (select 1 from result where division_id = old.division_id)",
    ),

    // Whoever changes the records has to delete the certificates in the same transaction.
    db_rules.on_insert(
      "record_ends_certificates",
      "lobby_vote",
      "not exists (select 1 from certificate where division_id = new.division_id)",
    ),
    db_rules.on_delete(
      "striking_out_ends_certificates",
      "lobby_vote",
      "not exists (select 1 from certificate where division_id = old.division_id)",
    ),
    db_rules.on_insert(
      "result_is_certified",
      "result",
      """
        (select count(*) from certificate where division_id = new.division_id) >= (
          select coalesce((terms ->> 'certificates')::bigint, 0) from division where id = new.division_id)
        and not exists (
          select 1 from certificate join listed_vote on listed_vote.member_id = certificate.teller_id
          where certificate.division_id = new.division_id and listed_vote.division_id = new.division_id)
        """,
    ),

    // The totals match the list, so they stand for it here.
    db_rules.on_insert(
      "outcome_follows_terms",
      "result",
      """
        exists (
          select 1 from division where id = new.division_id and case
            when terms is null then new.outcome is null and new.casting_vote is null
            when new.ayes + new.noes + new.abstentions < (terms ->> 'quorum')::bigint
              then new.outcome = 'no_quorum' and new.casting_vote is null
            when terms ->> 'majority' = 'simple' and new.ayes = new.noes
              then (new.casting_vote, new.outcome) in (('aye', 'carried'), ('no', 'not_carried'))
            else new.casting_vote is null and new.outcome <> 'no_quorum'
              and (new.outcome = 'carried') = case terms ->> 'majority'
                when 'simple' then new.ayes > new.noes
                when 'two_thirds' then new.ayes >= 1 and new.ayes >= 2 * new.noes
                when 'absolute' then new.ayes > new.noes and 2 * new.ayes > seats
              end
          end)
        """,
    ),

    // ## The fourth release

    // A division's close may move, and nothing else about it. The rule that's replaced is dropped
    // last, so that no division is unguarded in between.
    db_rules.on_update(
      "division_is_fixed_but_for_its_close",
      "division",
      """
        (new.id, new.question, new.opened_at, new.opened_by, new.terms, new.seats)
        is not distinct from (old.id, old.question, old.opened_at, old.opened_by, old.terms, old.seats)
        """,
    ),
    // A result or a certificate shows that the window has closed, even if the clock is put back.
    db_rules.on_update(
      "new_close_is_in_order",
      "division",
      """
        not exists (select 1 from result where division_id = new.id)
        and not exists (select 1 from remote_vote where division_id = new.id and cast_at >= new.closes_at)
        and (new.closes_at <= old.closes_at or (
          now() < old.closes_at and not exists (select 1 from certificate where division_id = new.id)))
        """,
    ),
    // `not valid` skips the stored rows, so one that was typed by hand can't stop the upgrade.
    db.step(
      "limit_division_window",
      """
        alter table division add constraint window_is_a_second_to_a_week
        check (closes_at - opened_at between interval '1 second' and interval '7 days') not valid
        """,
    ),
    db_rules.drop("division_is_fixed"),

    // ## The fifth release

    // Changes that have been saved, and may not be in the log yet.
    db.step(
      "create_unlogged_change",
      """
        create table unlogged_change (
          id text primary key,
          changes jsonb not null,
          saved_at timestamptz not null,
          due_at timestamptz not null);
        create index on unlogged_change (due_at, id)
        """,
    ),

    // The addresses that clerks from the settings were added with. Nobody else has an account
    // without having confirmed its address.
    db.step(
      "create_first_clerk",
      """
        create table first_clerk (email text primary key);
        insert into first_clerk
        select email from person where account_id is not null and confirmed_at is null
        """,
    ),

    // If one of the first four releases changed such an address, all that's left of it is the
    // accounts library's SHA-256 of the setting, with its ASCII letters in lower case.
    db.step(
      "create_earlier_setting",
      """
        create table earlier_setting (hash text primary key);
        insert into earlier_setting select name_hash from st_added_admin
        """,
    ),
  ]
}
