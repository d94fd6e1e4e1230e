// The limits of the requests that need more time or memory than the server's usual ones allow.
import server/http

// A page may have 100,000 calls.
pub const page_of_trips = http.Options { cpu: 2s }

// For a request that goes through every trip at a stop, which may be many thousands.
pub const whole_stop = http.Options { cpu: 10s, time_limit: 5m }

// A scheme holds the trips of up to 50 stops, before and after, and may report nearly all of each.
// The largest takes about a minute, and these limits leave room for a machine that's far slower.
pub const whole_street = http.Options { cpu: 60s, time_limit: 30m, memory: 1 << 30 }
