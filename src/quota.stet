// How much a customer may store.
import error
import server/db { Tx }
import server/row
import ./access { Customer }
import ./attachments { Files }

const customer_quota_bytes = 1 << 30

// Each message and file counts for this much more, so that tiny ones aren't free.
const row_bytes = 1024

// Counts a new question against its author's quota, and fails with 413 if it doesn't fit.
pub fn charge(edit tx: Tx, customer: Customer, body: Str, files: Files) {
  bytes = row_bytes + body.size + files.sum(file => row_bytes + file.content.size)
  stored = row.required(tx.execute_one<Int>("""
    update {access.own_account(customer)} set stored_bytes = stored_bytes + {bytes}
    returning stored_bytes
    """))

  if stored > customer_quota_bytes {
    fail error.new(413, "a customer can store at most 1 GiB", code: "over_quota")
  }
}
