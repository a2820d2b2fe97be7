// Fills the built server's memory, and at once marks a fact that's on all of a large family's
// papers.
import exec
import json { Json }
import web
import ./vault { WithId, add_donor, add_paper, fill_memory, label, log_in, start, status_of }

data Marked is Json { withheld_papers: List<Text> }

// Each of her 64 papers has this many facts, and as many details.
fn check_mark(label_count: Size) {
  var server = start([
    exec.Variable { name: "STET_MEMORY", value: "128M" },
    exec.Variable { name: "DATA", value: "data_{label_count}" },
  ])

  staff = log_in("admin")
  (donor, relief) = (add_donor(staff, "relief"), log_in("relief"))
  family = staff.post_json<WithId>("/families", `{"name":"Bibi"}`).id
  papers = List.filled_by(64, at => {
    own = List.filled_by(label_count, number => 1 + 32 * at + number)
    add_paper(staff, family, [0] + own[1..], own, 100).id
  })

  ask = json.object().put("donor", donor).put("required", [label("fact", 2)]).finish()
  share = staff.post_json<WithId>("/families/{family}/proposals", ask).id
  _ = staff.post_json<WithId>("/proposals/{share}/consent", `{"statement":"thumbprint"}`)
  download: Url = "/shares/{share}/papers/{papers[0]}"
  _ = relief.get(download)

  fill_memory(staff, donor)
  mark: Url = "/families/{family}/private-details/{label("fact", 0)}"
  marked = json.decode<Marked>(staff.request(mark, web.Request { method: "PUT" }).body)
  if marked.withheld_papers != papers { panic("the mark didn't withhold every paper") }
  if status_of(relief, "GET", download) != 404 { panic("the donor still has her paper") }
  if exec.stop(server, :term, 10s) is not :exited(0) { panic("the server didn't stop cleanly") }
}

fn main() { check_mark(5) }
