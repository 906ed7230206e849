// The options of the routes that may read every record.
import server/http
import ./survey

// This CPU limit is out of reach in a request's 30 s, because a read that ends just as it reaches
// its limit gets 500, even with `slow`. Other requests are served during a long read, whatever its
// limit.
const any_long_read = http.Options { cpu: 60s }

// With `:finish`, a server whose queue has backed up doesn't turn the staff's lists away.
pub const staff_list = http.Options { ..any_long_read, slow: :finish }

// A report also follows references.
pub const report = http.Options { ..staff_list, memory: survey.request_memory }

// Content follows them too, but has no `:finish`. Anyone can ask for it, so a busy server has to be
// able to turn it away. A preview is served just as content is.
pub const content = http.Options { ..any_long_read, memory: survey.request_memory }
