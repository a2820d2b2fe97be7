// Fills the built server's memory by ordinary requests, and checks that she can still say no.
import exec
import ./vault {
  WithId, add_donor, add_paper, add_share, fill_memory, label, log_in, requirements, start,
  status_of,
}

fn main() {
  var server = start([exec.Variable { name: "STET_MEMORY", value: "128M" }])
  staff = log_in("admin")
  donor = add_donor(staff, "relief")
  family = staff.post_json<WithId>("/families", `{"name":"Bibi"}`).id
  add_paper(staff, family, [0], [0], 100)
  ask = requirements(donor, 1).finish()
  agreed = add_share(staff, family, donor, 1)
  undecided = staff.post_json<WithId>("/families/{family}/proposals", ask).id

  // One withdrawal has to close all of these.
  (busy, other_donor) =
    (staff.post_json<WithId>("/families", `{"name":"Amina"}`).id, add_donor(staff, "trust"))
  add_paper(staff, busy, [0], [0], 100)
  shares = List.filled_by(400, _ => add_share(staff, busy, other_donor, 1))

  fill_memory(staff, donor)
  mark: Url = "/families/{family}/private-details/{label("detail", 0)}"
  if status_of(staff, "PUT", mark) != 200 { panic("she couldn't mark a detail as private") }
  if log_in("relief").get("/shares").body.contains(agreed) { panic("the share is still open") }
  for id in [undecided, agreed, shares[0]] {
    if status_of(staff, "DELETE", "/proposals/{id}/consent") != 204 {
      panic("she couldn't refuse or withdraw")
    }
  }

  if log_in("trust").get("/shares").body.contains(busy) { panic("a share is still open") }
  if exec.stop(server, :term, 10s) is not :exited(0) { panic("the server didn't stop cleanly") }
}
