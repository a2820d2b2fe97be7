// Has the built server close 2,000 of the largest sets with one withdrawal, and then with the
// refusal of a twin. After `stet build`:
//
//     PROGRAM=$PWD/tmp/main DATA=$(mktemp -d) PORT=8099 URL=http://127.0.0.1:8099 \
//       stet run slow/withdraw.stet
import exec
import web
import /test/vault { WithId, add_donor, add_paper, add_share, log_in, requirements, start }

fn check_closing(donor_name: Str, is_by_twin: Bool) {
  var server = start()
  staff = log_in("admin")
  donor = add_donor(staff, donor_name)
  family = staff.post_json<WithId>("/families", `{"name":"Bibi"}`).id
  for at in 0..32 {
    add_paper(staff, family, [at], List.filled_by(32, detail => 32 * at + detail), 100)
  }

  for _ in 0..1_999 { _ = add_share(staff, family, donor, 32) }
  last = if is_by_twin {
    staff.post_json<WithId>("/families/{family}/proposals", requirements(donor, 32).finish()).id
  } else {
    add_share(staff, family, donor, 32)
  }

  started = Clock.monotonic()
  _ = staff.request("/proposals/{last}/consent", web.Request { method: "DELETE", timeout: 60s })
  Console.print("closing them took {Clock.monotonic() - started}")

  _ = exec.stop(server, :kill, 0s)
  server = start()
  if log_in(donor_name).get("/shares").body.contains(family) { panic("a share is still open") }
  if exec.stop(server, :term, 10s) is not :exited(0) { panic("the server didn't stop cleanly") }
}

fn main() {
  check_closing("relief", is_by_twin: false)
  check_closing("trust", is_by_twin: true)
}
