// A player reads along a chain of 100,000 records, keeping each reply near a quarter of a second.
// That's the server library's usual limit on CPU time, and a read that ends just as it reaches its
// limit gets 500.
import exec
import web
import /test/built { check }

const records = 100_000

// Returns how many of 800 reads didn't get 200.
fn failed_reads(read: fn(Text) -> web.SendResult) -> Int {
  var number = 70_000, failures = 0
  for _ in 0..800 {
    began = Clock.monotonic()
    reply = read(built.id_of(number))
    step = if Clock.monotonic() - began < 250ms { 500 } else { -500 }
    if not (reply is :response(response) and response.status == 200) { failures += 1 }
    number = (number + step).clamp(0, records - 1)
  }

  failures
}

fn main() {
  server = built.start()
  (api, player) = (built.log_in(), built.player())
  built.add_thirty_markets(api)
  built.add_records(api, "q", ["a", "b"], records, prerequisites: 1)

  pages = failed_reads(id => player.send("/content/fr/q?after={id}", web.Request {}))
  singles = failed_reads(id => player.send("/content/fr/q/{id}", web.Request {}))
  Console.print("{pages} pages and {singles} single records failed")
  check(pages + singles == 0, "every read gets 200")
  check(exec.stop(server, :term, 20s) is :exited(0), "the server stops cleanly")
}
