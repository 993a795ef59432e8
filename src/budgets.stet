// How much time, memory and space a request may use.
import server/http

// This includes a write's wait for its turn, so one that's sent during a long edit outlasts it.
pub const time_limit = 120s

// The largest body that an ordinary request may have.
pub const max_body = 256 << 10

// For a request that may read or rewrite a tag of every item, or whose body may name thousands of
// terms, as a split's does. routes.stet says which kinds of route have it.
pub const large = http.Options { cpu: 60s, time_limit, memory: 1 << 30, max_body: 8 << 20 }

// The most bytes that one change may save. An undo may remove every tag and rewrite every saved
// search, and a merge saves what it takes to undo it too.
pub const largest_change = 256 << 20
