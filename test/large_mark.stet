// Fills the built server's memory, and at once marks a fact that's on all of a large family's
// papers.
import exec
import json { Json }
import web
import ./vault { WithId, add_donor, add_paper, fill_memory, label, log_in, start, status_of }

data Marked is Json { withheld_papers: List<Text> }

// Each of her 64 papers has `label_count` facts, and as many details. She has rated `rating_count`
// other labels, and marked all but one of those.
fn check_mark(label_count: Size, rating_count: Size, memory: Str) {
  var server = start([
    exec.Variable { name: "STET_MEMORY", value: memory },
    exec.Variable { name: "DATA", value: "data_{label_count}_{memory}" },
  ])

  staff = log_in("admin")
  (donor, relief) = (add_donor(staff, "relief"), log_in("relief"))
  family = staff.post_json<WithId>("/families", `{"name":"Bibi"}`).id
  papers = List.filled_by(64, at => {
    own = List.filled_by(label_count, number => 1 + 32 * at + number)
    add_paper(staff, family, [0] + own[1..], own, 100).id
  })

  for at in 0..rating_count {
    worry = label("worry", at)
    rating = web.Request { method: "PUT", body: :json(`{"level":"grave"}`) }
    _ = staff.request("/families/{family}/ratings/{worry}", rating)
    if at > 0 {
      _ = staff.request("/families/{family}/private-details/{worry}", web.Request { method: "PUT" })
    }
  }

  ask = json.object().put("donor", donor).put("required", [label("fact", 2)]).finish()
  share = staff.post_json<WithId>("/families/{family}/proposals", ask).id
  _ = staff.post_json<WithId>("/proposals/{share}/consent", `{"statement":"thumbprint"}`)
  download: Url = "/shares/{share}/papers/{papers[0]}"
  _ = relief.get(download)

  fill_memory(staff, donor)
  mark: Url = "/families/{family}/private-details/{label("fact", 0)}"
  marked = json.decode<Marked>(staff.request(mark, web.Request { method: "PUT" }).body)
  if marked.withheld_papers != papers { panic("the mark didn't withhold every paper") }
  if status_of(relief, "GET", download) != 404 { panic("the donor still has her paper") }

  // That room isn't used up by rewriting her record.
  for _ in 0..20 {
    if status_of(staff, "DELETE", mark) != 204 or status_of(staff, "PUT", mark) != 200 {
      panic("she couldn't mark it again")
    }
  }

  if status_of(staff, "DELETE", "/families/{family}/papers/{papers[0]}") != 204 {
    panic("her paper couldn't be removed")
  }

  if exec.stop(server, :term, 10s) is not :exited(0) { panic("the server didn't stop cleanly") }
}

fn main() {
  for memory in ["128M", "192M"] { check_mark(32, 256, memory) }  // the largest family
  check_mark(5, 0, "128M")
}
