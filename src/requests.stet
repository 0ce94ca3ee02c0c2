// Limits on one request that several routes share. Those for the other routes are in `main`.
import server/http

// For routes that load long threads. With a time limit, `cpu` only limits each stretch between two
// waits, so a request isn't stopped because others are loading long threads too.
pub const thread_limits = http.Options { cpu: 2s, time_limit: 30s }

// For routes that add messages, whose requests hold their words and their files.
pub const writing_limits = http.Options { ..thread_limits, max_body: 16 << 20 }

const max_ids_in_request = 1000

// The messages that a split moves, or that a reply answers. Their ticket may hold more.
pub type MessageIds = List<Int> where it.size <= max_ids_in_request
