# Sharing the Fewest Papers

An HTTP document vault for a fund that supports widows in Pakistan. Caseworkers upload a family's papers, each with the facts it proves, the details it exposes and its expiry date. Given the facts that a donor requires, the vault proposes the set that reveals the least to that donor, counting the gravest details first. Once her consent is recorded, the donor can download that set and nothing else.

## Running it

    stet build
    ADMIN_NAME=admin ADMIN_PASSWORD='a long password' tmp/main

It listens on 127.0.0.1:8080 (`HOST`, `PORT`) and keeps its data in data/ (`DATA`). The two `ADMIN_` settings add the first account. The data isn't encrypted, so put it on an encrypted disk, and serve it through TLS.

In another shell:

```sh
api=127.0.0.1:8080
field() { python3 -c "import json, sys; print(json.load(sys.stdin)['$1'])"; }
log_in() { curl -s $api/login -d "name=$1&password=a+long+password" | field token; }
token=$(log_in admin)
staff() { path=$1; shift; curl -s -H "Authorization: Bearer $token" "$api$path" "$@"; }

donor=$(staff /people --json '{"name": "relief", "password": "a long password", "role": "donor"}' | field id)
family=$(staff /families --json '{"name": "Zainab Bibi"}' | field id)

# Describe a paper, upload its scan, and keep her address private.
paper=$(staff /families/$family/papers --json '{"title": "Death certificate",
  "proves": ["widowhood"], "exposes": ["husband_name"], "expires": null}' | field id)
echo '%PDF-1.4 a scan' | staff /families/$family/papers/$paper/file -X PUT --data-binary @-
staff /families/$family/private-details/home_address -X PUT

# Find the set, and record her consent to it.
share=$(staff /families/$family/proposals --json '{"donor": "'$donor'", "required": ["widowhood"]}' | field id)
staff /proposals/$share/consent --json '{"statement": "Read out in Urdu. She gave her thumbprint."}'

curl -s -H "Authorization: Bearer $(log_in relief)" $api/shares/$share/papers/$paper
```

## Routes

| Who | Route | What it does |
|-|-|-|
| Anyone | `POST /login` | Takes `name` and `password`, and returns a bearer `token` |
| | `GET /healthz` | Says that the server is up |
| Signed in | `POST /logout` | Ends the session |
| | `POST /password` | Takes `password` and `new_password` |
| Admin | `POST /people` | Adds an account from `name`, `password` and `role`: `donor`, `caseworker` or `admin` |
| | `PUT /people/:id/password` | Gives a donor or a caseworker a new `password` |
| | `DELETE /people/:id` | Disables anyone else, even another admin |
| | `PUT /labels` | Replaces the fund's list of labels, as in `{"labels": {"village": "mild", "sect": "grave"}}` |
| Staff | `GET /people` | Lists the accounts |
| | `GET /labels` | Shows the fund's list, in that form |
| | `POST /families`, `GET /families` | Adds a family by `name`, or lists the caller's. An admin is shown all |
| Her caseworker, or an admin | `GET`, `DELETE /families/:id` | Shows a family with its `ratings` and its `unlisted` labels, or erases it with all of its records |
| | `PUT /families/:id/caseworker` | Hands it over to `caseworker` |
| | `PUT`, `DELETE /families/:id/private-details/:label` | Marks a detail as private and lists the papers that this withholds, or lifts the mark |
| | `PUT`, `DELETE /families/:id/ratings/:label` | Records the `level` that she gives a label, or removes her rating |
| | `POST`, `GET /families/:id/papers` | Describes a paper by `title`, `proves`, `exposes` and `expires` (a date or null), or lists them |
| | `PUT`, `GET /families/:id/papers/:paper/file` | Uploads its PDF, JPEG, PNG or WebP, once, or downloads it |
| | `PUT /families/:id/papers/:paper/expires` | Corrects its `expires` (a date or null), and returns the paper |
| | `DELETE /families/:id/papers/:paper` | Removes a paper |
| | `POST`, `GET /families/:id/proposals` | Proposes a set for `donor` that proves the `required` facts, or lists the proposals |
| | `GET /proposals/:id` | Shows the set, what it `exposes` and their `levels`, its `new_details`, and its `status`: `awaiting_consent`, `consented`, `withdrawn` or `lapsed` |
| | `POST`, `DELETE /proposals/:id/consent` | Records her consent with a `statement` of how she gave it, or her refusal or withdrawal |
| | `GET /families/:id/disclosures` | Lists what each donor has downloaded |
| Donor | `GET /shares` | Lists the sets that they may download now |
| | `GET /shares/:id/papers/:paper` | Downloads one paper of a set |

- Facts and details are labels that the fund chooses: lower-case words joined by `_`, of up to 64 bytes.
- The fund's list starts empty, and gives each of up to 500 labels a level: `mild`, `serious` or `grave`.
- A detail's level is her rating, or else the list's, or else `serious`. The best set has the fewest new `grave` details, then `serious`, then `mild`.
- While the list isn't empty, a new paper, proposal, mark or rating may use only listed labels and the family's own: those now on its papers, marks and ratings. Any others get 422 `unknown_label`, with those `labels`. A family's `unlisted` has its own labels that the list lacks, and is empty while the list is.
- A mark withholds every paper that has its label among its facts or its details. Facts don't count in `exposes`, in `new_details` or in ranking the sets.
- An error is `{"error": CODE, "message": …}`. If a fact can't be proved, the reply is 422 `unprovable`, with `gaps` such as `[{"fact": "income", "reason": "expired"}]`. The other reasons are `no_paper` and `private`.
- A JPEG, PNG or WebP is stored without its Exif, XMP, comments, text, thumbnails or anything after its end. Its compressed pixels, color profile and orientation are kept, and everyone downloads that file. One whose structure is broken or cut short gets 422 `bad_picture`.
- **PDFs aren't cleaned, and nor are pictures that were stored before the vault did that.** They're sent byte for byte, with any location that's in them or in a photo inside them. To clean an old picture, remove its paper and add it again.
- A proposal or a consent for a donor who has been disabled gets 422 `no_such_donor`. She can still refuse or withdraw.
- A proposal's `levels` are as they were when it was made, or all `serious` if that was before the vault had levels. Its consent gets 409 `outdated` while any of its details has a higher level than that. She can still refuse it, and sets that she has already consented to stay open.
- Withdrawing from a set that she had consented to, even a lapsed one, also withdraws her family's other `consented` sets for that donor, with the same record. Closing 2,000 ordinary sets takes 50 ms, and 2,000 of the largest hold up other writes for up to 10 s.
- **Refusing a spare copy of a proposal ends her consent.** A refusal counts as a withdrawal if she has already agreed to give that donor every paper in the refused set, through sets that are open or that only an expiry date holds back. So leave an unwanted copy unanswered. Any other refusal closes just its own set. Telling which takes 10 ms among 2,000 ordinary sets, and holds up other writes for up to 4 s among 2,000 of the largest.
- A corrected expiry date counts at once, and may be in the past. A set that only the old date held back is open again, with the consent that it had. The exception is one that she had agreed to before she withdrew a consent from that donor, which stays `lapsed`. Keeping 2,000 of the largest sets lapsed holds up other writes for about 3 s.
- Lists of families, proposals, disclosures and shares take `limit` and `from`, which is the previous page's `next`.
- A family can have 64 papers, 256 private details, 256 ratings and 2,000 proposals. A paper can have 32 facts, 32 details and a file of 16 MiB, and a donor can require 32 facts at once.
- `GET /shares` looks at each of the donor's lapsed sets on its way. Ten thousand ordinary ones take 30 ms, and 2,000 of the largest size take up to 6 s if the family has all 256 marks.
- The search is exact, and takes milliseconds for an ordinary family. If a large collection is too tangled, it gives up after some seconds with 422 `search_too_large`, and doesn't guess.

## When there's no room

Once memory or the disk is full, whatever adds a record gets 507, including a consent and a paper's first download. The last room is kept for marks, refusals, withdrawals, removals, erasures, handovers, logins and accounts. Everything resumes by itself once there's room.

**A "no" that got 507 wasn't recorded, and must be sent again.** Until then her set is still open. The donor can download it as soon as there's room, or even sooner if the "no" was a very large withdrawal or it's memory that is full.

- Memory counts as full 8 MiB short of three quarters of `STET_MEMORY`. That leaves room for a mark in any family, or for one withdrawal to close about 1,000 ordinary sets or 10 of the largest. A larger one gets 507 or 503, and closes none.
- The disk counts as full when it has less than 1 MiB free. An upload also has to leave twice the store's size.
- The store keeps 1.25 MiB of the disk in reserve. That holds about 350 marks for families of ten ordinary papers, or 3 for the largest. One withdrawal can close about 2,000 ordinary sets with half of it, or 4 of the largest. One that doesn't fit gets 507 and closes none, though a mark or a removal may still close them.
- Once half of that reserve has gone, or the store can't write at all, a donor's download gets 507, even of a paper that they've had. A paper that they can't have still gets 404.
- Under a disk quota, which the free space doesn't show, additions go on until the reserve is down to 1 MiB.

## What's proved, and what's tested

A set is *open* if its donor can download it. Some limits apply to all that follows:
- The proofs assume that the store and sign-in work, and that the data was saved by this program. They're about requests that don't panic.
- They go by the labels that a caseworker entered. A mark on `home_address` is proved to withhold papers with that label, and not every paper that shows her address.
- They go by the server's clock. If it's set back, an expired set can open again, even if she has withdrawn from another set for that donor since.
- What's proved of a change doesn't reach back to one that an earlier release saved. NOTES.md says what old marks and withdrawals do.

**Proved of every proposal that any route saves,** by what's stored at that moment:
- It proves every fact that it lists as required, with papers that have a file, are unexpired, and have no fact or detail that she has marked.
- No paper in it can be dropped without losing a proof.
- No other such set has fewer details that are new to the donor, counting `grave` ones first, then `serious`, then `mild`. Ties go to fewer new papers, and then to fewer papers.
- Its `exposes` has just the details on those papers, and its `new_details` has just those of them that the donor hasn't been sent. Each is stored with the level that it has.

**Proved of the search:**
- It answers for the donor and the facts that it was asked about. If no set will do, it names exactly the facts that can't be proved, each with the right reason.
- Its answer is refused if, and only if, what it relied on has changed meanwhile.
- It never gives `search_too_large` for a family with 18 papers or fewer.

**Proved of downloads:**
- A donor is sent a scan only if its paper is in an open set of theirs. A set is open just when all of these hold:
  - She has consented to it, and hasn't withdrawn from it.
  - It isn't being kept lapsed because she withdrew from another.
  - Each of its papers is still in the vault, and is unexpired by the date that it has now.
  - No mark withholds any of its papers, or has done since it was proposed.
- The download is recorded before the scan is sent.
- The fund's list and her ratings neither open nor close a set.
- The only other route that sends a scan is the staff's download, which is for her caseworker or an admin.

**Proved of marks:**
- Once she marks a fact or a detail of one of a set's papers, the set never opens again, even if the mark is lifted or a date is corrected. This relies on the store never giving out a removed paper's id again.
- Lifting a mark changes no proposal, and lapses none of her sets.

**Proved of a refusal or a withdrawal:**
- Just after any change that records her "no" to a set, at least one of its papers is in no set that's open to that donor. That it stays so through a correction is only tested.
- The check of whether a refusal counts as a withdrawal says yes just if each of its papers is in a set that she has agreed to for that donor, and that's open or held back only by a date.
- Just after any change that withdraws a consent, or records a refusal as a withdrawal, none of her family's sets is open to that donor. That they stay closed until she consents again is proved for lifting a mark and correcting a date, and only tested for other requests.
- Closing them changes no set of another family or donor, and none that awaits her consent.

**Proved of a correction.** These are about the step that saves it, and aren't rules for every route.
- It stores the new date on that paper, and changes nothing else of any family's record, or of what donors have seen.
- It reopens no set that she agreed to before she withdrew a consent from that donor, or made a refusal that was recorded as a withdrawal. It keeps such a set lapsed, and changes no other proposal.
- "Before" goes by the recorded times. If the clock is set back, a withdrawal still covers every earlier consent. But it may then cover a later one too, and she has to be asked again.

**Proved of labels:** while the list isn't empty, no route gives a stored family a label that's neither listed nor already its own. The check that gives `unknown_label` refuses nothing else.

**Proved of what's kept hidden:**
- Among staff, only her caseworker or an admin can open a family's records.
- When the check of access refuses a family, a proposal or a shared paper, it gives the same 404, whatever is stored.
- An entry in a donor's list has ids, and which required facts each paper proves. It names no paper outside the set, and no fact that wasn't required. While the set is open, the entry doesn't depend on her name, her caseworker, her marks or her ratings.
- These proofs don't cover paging, a reply's other headers, timing, or a reply that's sent again for an idempotency key.

**Proved of every route, and also checked on every change:**
- Only her caseworker or an admin changes a family or its proposals.
- A paper or a scan is never altered, except for one paper's expiry date, in a change that does nothing else to her family's record.
- A proposed set, a consent or a withdrawal is never altered, and a set that's kept lapsed stays so. These rules don't stop a proposal from being deleted whole.
- No consent is recorded for a set that has a detail stored as milder than it is at that moment.
- A mark is recorded on the papers that it withholds. A change that lifts one alters nothing in her family's record but its marks.
- A download's record is added only by that donor's own request, has its paper's details, and stays until the family is erased.
- An erased family leaves no proposal and no record of a download.
- Only an admin changes the list, and that changes no family, proposal or record of a download.
- A change to her ratings does nothing else to her family, and nothing to any proposal.

**Only tested:**
- That each route accepts a valid request, saves just what it asked for, and replies with what's stored. That includes recording a mark, a consent or a withdrawal, and showing her `exposes` and `levels`.
- That proposals are deleted only when their own family is erased. A correction needs the withdrawn ones, to know which sets to keep lapsed.
- That the sets which one withdrawal closes all get its record, that a refusal is recorded as a withdrawal just when the check says so, and that any other refusal, or a repeat, closes no other set.
- A family's `unlisted`, which labels an `unknown_label` names, and which refusal comes first.
- How fast the search is. One that reaches the server's limit of 30 s gets 503.
- Cleaning pictures, that an upload is done once for its idempotency key, and that a repeat of one that failed stores its file.
- Working out today's date in Pakistan, which the code and its claims share.
- Accounts and roles, that an active admin is always left, the spelling of labels, blank texts, the limits, and paging.
- That a download isn't recorded if a condition would keep the scan from being sent.
- That removed scans and erased records leave the data folder, and that a repeated request shows nothing of an erased family, or of one that the caller has handed over.
- That she can still mark a detail, refuse or withdraw when memory or the disk is full, and that no download starts once she can't for lack of disk. The tests' full disk is simulated.
- That no route's reply shows an outsider a proposal that awaits consent, another paper, a mark, a rating, a level, another donor's download, a correction that leaves their set open, or why a share has closed.
- What survives crashes and races.

**Not checked at all:** that a caseworker's labels are true and complete. The vault doesn't look inside a PDF, or decode a picture's pixels or its color profile, so it won't notice damage or text inside those. An id shows when it was made, so a donor can tell when a family or a shared paper was entered.
