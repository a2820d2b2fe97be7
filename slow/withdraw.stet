// Has the built server close 2,000 of the largest sets with one withdrawal. After `stet build`:
//
//     PROGRAM=$PWD/tmp/main DATA=$(mktemp -d) PORT=8099 URL=http://127.0.0.1:8099 \
//       stet run slow/withdraw.stet
import exec
import web
import /test/vault { WithId, add_donor, add_paper, add_share, log_in, start }

fn main() {
  var server = start()
  staff = log_in("admin")
  donor = add_donor(staff, "relief")
  family = staff.post_json<WithId>("/families", `{"name":"Bibi"}`).id
  for at in 0..32 {
    add_paper(staff, family, [at], List.filled_by(32, detail => 32 * at + detail), 100)
  }

  shares = List.filled_by(2_000, _ => add_share(staff, family, donor, 32))
  _ = staff.request("/proposals/{shares[0]}/consent", web.Request {
    method: "DELETE",
    timeout: 60s,
  })

  _ = exec.stop(server, :kill, 0s)
  server = start()
  if log_in("relief").get("/shares").body.contains(family) { panic("a share is still open") }
  if exec.stop(server, :term, 10s) is not :exited(0) { panic("the server didn't stop cleanly") }
}
