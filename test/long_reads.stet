// Makes each kind of read that can cover the whole studio take a long time, on an idle server.
//
// None may reach its limit on CPU time. The server library lets most such reads go on, and logs
// that it did, but gives 500 to one that ends just as it gets there.
import exec
import io
import tasks
import web
import ./built { check, fetch, send }

const records = 15_000

fn read_each_kind(api: web.Client, player: web.Client, last: Text) {
  _ = fetch(player, "/content/fr/q/{last}")
  _ = fetch(player, "/content/fr/q?after=014000")
  _ = fetch(api, "/preview/fr/q/{last}")
  _ = fetch(api, "/preview/fr/q?after=014000")
  _ = fetch(api, "/markets/fr/readiness")
  _ = fetch(api, "/locales/en/work")
  check(not io.read_text(built.log_file).contains("CPU limit"), "no read reaches its CPU limit")
}

fn read_and_edit_a_little(api: web.Client, player: web.Client) {
  _ = tasks.sleep(100ms)  // so that the long reads have begun
  for round in 0..5 {
    _ = fetch(player, "/content/fr/q/000000")
    send(api, "PATCH", "/records/q/000000", "\{\"fields\":\{\"f0\":\"Round {round}\"}}")
  }
}

// There are twice as many long reads as the server has cores, at its most.
fn work_beside_long_reads(api: web.Client, player: web.Client, last: Text) {
  ends = tasks.map_index(9, caller => {
    if caller == 0 {
      read_and_edit_a_little(api, player)
    } else {
      _ = fetch(player, "/content/fr/q/{last}")
    }

    Clock.monotonic()
  })

  check(ends[1..].all(end => ends[0] < end), "short reads and edits don't wait for long reads")
}

fn main() {
  server = built.start()
  (api, player) = (built.log_in(), built.player())
  built.add_thirty_markets(api)
  built.add_records(api, "q", List.filled_by(99, at => "f{at}"), records, prerequisites: 1)

  last = built.id_of(records - 1)
  work_beside_long_reads(api, player, last)
  read_each_kind(api, player, last)
  check(exec.stop(server, :term, 20s) is :exited(0), "the server stops cleanly")
}
