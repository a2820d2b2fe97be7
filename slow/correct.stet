// Has the built server keep 1,999 of the largest sets lapsed with one correction. After
// `stet build`:
//
//     PROGRAM=$PWD/tmp/main DATA=$(mktemp -d) PORT=8099 URL=http://127.0.0.1:8099 \
//       stet run slow/correct.stet
import exec
import web
import /test/vault { WithId, add_donor, add_paper, add_share, correct, log_in, start }

fn main() {
  var server = start()
  staff = log_in("admin")
  donor = add_donor(staff, "relief")
  family = staff.post_json<WithId>("/families", `{"name":"Bibi"}`).id
  papers = List.filled_by(32, at => {
    add_paper(staff, family, [at], List.filled_by(32, detail => 32 * at + detail), 100).id
  })

  shares = List.filled_by(2_000, _ => add_share(staff, family, donor, 32))
  for has_withdrawn in [false, true] {
    correct(staff, family, papers[31], "2001-01-01")
    if has_withdrawn {
      _ = staff.request("/proposals/{shares[0]}/consent", web.Request {
        method: "DELETE",
        timeout: 60s,
      })
    }

    started = Clock.monotonic()
    correct(staff, family, papers[31], none)
    Console.print("the correction took {Clock.monotonic() - started}")
    if log_in("relief").get("/shares").body.contains(family) == has_withdrawn {
      panic("the wrong sets are open")
    }
  }

  _ = exec.stop(server, :kill, 0s)
  server = start()
  if log_in("relief").get("/shares").body.contains(family) { panic("a share is open again") }
  if exec.stop(server, :term, 10s) is not :exited(0) { panic("the server didn't stop cleanly") }
}
