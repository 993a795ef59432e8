// Limits for the routes whose work grows with the library.
import server/http

// This includes a write's wait for its turn, so one that's sent during a long edit outlasts it.
pub const time_limit = 120s

// For a change that may read or rewrite a tag of every item. It's made all at once, so that nobody
// sees half of it, and other writers wait for it. A split's body names each narrower term.
pub const restructuring = http.Options { cpu: 60s, time_limit, memory: 1 << 30, max_body: 8 << 20 }

// The most bytes that one change may save. An undo may remove every tag and rewrite every saved
// search, and a merge saves what it takes to undo it too.
pub const largest_change = 256 << 20
