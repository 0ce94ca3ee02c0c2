// The tables, and the rules that the database keeps whichever program writes to it.
//
// The steps below are a history, and some have been replaced. These are the rules in force today,
// apart from keys and the types of columns. Update the list when you add or replace one.
//
// Messages
//   message_is_kept                A message is never deleted.
//   message_is_final               Its id, kind, author, readers, body and time never change.
//   only_notes_lack_readers        A note has no readers, and any other message has some.
//   author_reads_question          A question's author is one of its readers.
//   set_subject                    Its subject always comes from its body.
// Answers
//   message_starts_unanswered      A message is added with no answer.
//   only_a_readable_reply_answers  A question is answered once, by a reply that its author reads.
//   answer_follows_question        That reply was added after it.
//   solved_after_answer            A question that's waiting can't be solved.
// A ticket's size (room.stet)
//   room_unless_awaited            A new message needs room, unless it's a reply that ends a wait.
//                                  A question only counts the messages that its author can read.
//   room_for_moved_message         A message that's moved needs room.
// Excerpts
//   excerpt_matches_original       An excerpt is a question, and so is its original, which isn't an
//                                  excerpt. It has that one's author, readers, time and words.
//   excerpt_is_final               Whose excerpt it is, and who made it, never change.
//   excerpt_has_original_files     Each of its files is a copy of one of the original's.
// Files
//   attachment_is_kept             A file is never deleted.
//   attachment_is_final            A file never changes.
// Accounts
//   admin_has_no_stored_token      The admin's only token is the setting.
import server/db
import server/db_rules
import server/idempotency_sql

pub type Migrations {}

// At startup the server runs any of these that it hasn't run before. To change a table, add a step
// at the end, and never edit one that has run.
pub Migrations is db.Schema {
  steps = [
    db.app_id("e9b4bc3b3ca083b6"),
    idempotency_sql.create_table,
    db.step(
      "create_account",
      """
        create table account (
          id bigserial primary key,
          name text not null,
          role text not null check (role in ('customer', 'agent', 'supervisor')),
          token_hash bytea unique);
        insert into account (name, role) values ('admin', 'supervisor')
        """,
    ),
    // `readers` has the customers who may read a message.
    db.step(
      "create_message",
      """
        create table ticket (id bigserial primary key);
        create table message (
          id bigserial primary key,
          ticket_id bigint not null references ticket,
          kind text not null check (kind in ('question', 'reply', 'note')),
          author_id bigint not null references account,
          readers bigint[] not null,
          body text not null,
          sent_at timestamptz not null default now(),
          constraint only_notes_lack_readers check ((kind = 'note') = (cardinality(readers) = 0)),
          constraint author_reads_question check (kind <> 'question' or author_id = any(readers)));
        create index message_by_ticket on message (ticket_id, id);
        create index message_by_reader on message using gin (readers)
        """,
    ),
    db_rules.on_update(
      "message_is_final",
      "message",
      """
        new.id = old.id and new.kind = old.kind and new.author_id = old.author_id
          and new.readers = old.readers and new.body = old.body and new.sent_at = old.sent_at
        """,
    ),
    db_rules.on_delete("message_is_kept", "message", "false"),
    // The column stays, but its expression has been replaced by set_subject.
    db.step(
      "add_subject",
      """
        alter table message add subject text not null
          generated always as (coalesce(left(substring(body from '\\S[^\\r\\n]*'), 80), '')) stored
        """,
    ),
    db.step("add_answered_by", "alter table message add answered_by bigint references message"),
    db_rules.on_update(
      "only_a_readable_reply_answers",
      "message",
      """
        new.answered_by is not distinct from old.answered_by
          or (old.answered_by is null and new.kind = 'question' and exists (
            select 1 from message reply
            where reply.id = new.answered_by and reply.kind = 'reply'
              and new.author_id = any(reply.readers)))
        """,
    ),
    db.step(
      "add_is_solved",
      """
        alter table message
          add is_solved boolean not null default false,
          add constraint solved_after_answer
            check (not (is_solved and kind = 'question' and answered_by is null));
        create index message_unsolved on message (ticket_id) where not is_solved;
        create index message_waiting on message (ticket_id, author_id, sent_at)
          where kind = 'question' and answered_by is null
        """,
    ),
    // A row for each time that a message left a ticket.
    db.step(
      "create_departure",
      """
        create table departure (
          id bigserial primary key,
          from_ticket bigint not null references ticket,
          message_id bigint not null references message);
        create index departure_by_ticket on departure (from_ticket, id)
        """,
    ),
    db.step(
      "create_attachment",
      """
        create table attachment (
          id bigserial primary key,
          message_id bigint not null references message,
          name text not null,
          content bytea not null);
        create index attachment_by_message on attachment (message_id)
        """,
    ),
    db_rules.on_update("attachment_is_final", "attachment", "false"),
    db_rules.on_delete("attachment_is_kept", "attachment", "false"),
    // No longer in force. Its refusal told a customer of messages that they couldn't read.
    db_rules.always(
      "ticket_has_room",
      "ticket",
      "1000 >= (select count(*) from message where ticket_id = ticket.id)",
      message: "A ticket can hold at most 1,000 messages.",
    ),
    db.step("add_stored_bytes", "alter table account add stored_bytes bigint not null default 0"),
    db.step("add_company", "alter table account add company text"),
    // So every answer is set by an update, which only_a_readable_reply_answers checks.
    db_rules.on_insert("message_starts_unanswered", "message", "new.answered_by is null"),
    // It goes by ids, which follow the order of writing. `sent_at` is when a transaction began, so
    // a reply's can be a little earlier than that of a question which it has read.
    db.step(
      "add_answer_follows_question",
      "alter table message add constraint answer_follows_question check (answered_by > id) not valid",
    ),
    db.step(
      "validate_answer_follows_question",
      "alter table message validate constraint answer_follows_question",
    ),
    // No longer in force. It kept the reply to a waiting question out of a full ticket, and
    // room_unless_awaited has taken its place.
    db_rules.on_insert(
      "room_for_new_message",
      "message",
      """
        1000 >= (
          select count(*) from message other
          where other.ticket_id = new.ticket_id
            and (new.kind <> 'question' or new.author_id = any(other.readers)))
        """,
      message: "A ticket can hold at most 1,000 messages.",
    ),
    db_rules.on_update(
      "room_for_moved_message",
      "message",
      """
        new.ticket_id = old.ticket_id
          or 1000 >= (select count(*) from message other where other.ticket_id = new.ticket_id)
        """,
      message: "A ticket can hold at most 1,000 messages.",
    ),
    db_rules.drop("ticket_has_room"),
    // A stored token would go on working after ADMIN_TOKEN was changed.
    db.step(
      "admin_has_no_stored_token",
      """
        update account set token_hash = null where id = 1;
        alter table account
          add constraint admin_has_no_stored_token check (id <> 1 or token_hash is null)
        """,
    ),
    // It lists Unicode's spaces, since `\S` goes by the database's locale. It's a trigger, because
    // a new generated column would rewrite the table under any copy that's still serving.
    db.step(
      "set_subject",
      """
        create function subject_of(body text) returns text immutable return coalesce(left(
          substring(body from
            '[^\\t-\\r \\u0085\\u00a0\\u1680\\u2000-\\u200a\\u2028\\u2029\\u202f\\u205f\\u3000][^\\r\\n]*'),
          80), '');
        create function set_subject() returns trigger language plpgsql
          as 'begin new.subject = subject_of(new.body); return new; end';
        alter table message alter subject drop expression;
        create trigger set_subject before insert or update of subject on message
          for each row execute function set_subject()
        """,
    ),
    db.step(
      "mend_subjects",
      "update message set subject = subject_of(body) where subject <> subject_of(subject)",
    ),
    // An excerpt is a question that an agent has quoted from another, its original.
    db.step(
      "add_excerpt_of",
      """
        alter table message
          add excerpt_of bigint references message,
          add divided_by bigint references account
        """,
    ),
    db.step(
      "index_message_by_original",
      """
        create index concurrently if not exists message_by_original on message (excerpt_of)
          where excerpt_of is not null
        """,
    ),
    // This and the rule on an excerpt's files are plain triggers, since db_rules would copy every
    // new body and file to check it at the commit. An original never changes, so they can check
    // earlier.
    db.step(
      "excerpt_matches_original",
      """
        create function check_excerpt() returns trigger language plpgsql as $$ begin
          if new.kind <> 'question' or not exists (
            select 1 from message original
            where original.id = new.excerpt_of
              and original.kind = 'question' and original.excerpt_of is null
              and original.author_id = new.author_id and original.readers = new.readers
              and original.sent_at = new.sent_at and strpos(original.body, new.body) > 0)
          then raise 'an excerpt has to match its original'; end if;
          return new;
        end $$;
        create trigger excerpt_matches_original before insert on message
          for each row when (new.excerpt_of is not null) execute function check_excerpt()
        """,
    ),
    db_rules.on_update(
      "excerpt_is_final",
      "message",
      """
        new.excerpt_of is not distinct from old.excerpt_of
          and new.divided_by is not distinct from old.divided_by
        """,
    ),
    // The function stays, but check_excerpt_file_afterwards has replaced this trigger.
    db.step(
      "excerpt_has_original_files",
      """
        create function check_excerpt_file() returns trigger language plpgsql as $$ begin
          if exists (
            select 1 from message
            where message.id = new.message_id and message.excerpt_of is not null and not exists (
              select 1 from attachment original
              where original.message_id = message.excerpt_of
                and original.name = new.name and original.content = new.content))
          then raise 'an excerpt can only have files of its original'; end if;
          return new;
        end $$;
        create trigger excerpt_has_original_files before insert on attachment
          for each row execute function check_excerpt_file()
        """,
    ),
    // A thread is in order of place, which for most messages is their id. An excerpt's is its
    // original's id, with its own in 19 digits after the point, since a bigint has no more.
    db.step(
      "create_place_of",
      """
        create function place_of(id bigint, excerpt_of bigint) returns numeric immutable
          return coalesce(excerpt_of + id * 1e-19, id)
        """,
    ),
    db.step(
      "index_message_by_place",
      """
        create index concurrently if not exists message_by_place
          on message (ticket_id, place_of(id, excerpt_of))
        """,
    ),
    // A question is only answered once, so no more replies can get past the limit than there are
    // questions.
    db_rules.on_insert(
      "room_unless_awaited",
      "message",
      """
        1000 >= (
          select count(*) from message other
          where other.ticket_id = new.ticket_id
            and (new.kind <> 'question' or new.author_id = any(other.readers)))
        or (new.kind = 'reply' and exists (
          select 1 from message question
          where question.ticket_id = new.ticket_id and question.answered_by = new.id))
        """,
      message: "A ticket can hold at most 1,000 messages.",
    ),
    db_rules.drop("room_for_new_message"),
    // A file can be added before its message can be seen. So this waits for the statement's end,
    // and for the foreign key's check, which comes first by its name and has found that message.
    db.step(
      "check_excerpt_file_afterwards",
      """
        create or replace trigger excerpt_has_original_files after insert on attachment
          for each row execute function check_excerpt_file()
        """,
    ),
    // Otherwise they'd read a writer's own table of the same name, such as a temporary one.
    db.step(
      "excerpt_checks_read_own_schema",
      """
        do $$ begin
          execute format('alter function check_excerpt set search_path = %I, pg_temp', current_schema);
          execute format('alter function check_excerpt_file set search_path = %I, pg_temp', current_schema);
        end $$
        """,
    ),
  ]
}
