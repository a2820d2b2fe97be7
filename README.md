# Sharing the Fewest Papers

This is an HTTP document vault for a fund that supports widows in Pakistan. The fund's donors ask for proof of facts such as widowhood or income, and the papers that prove them give away much else.

A caseworker uploads each of a family's papers, with the facts that it proves, the details that it exposes and its expiry date. Given the facts that a donor requires, the vault proposes the set of papers that reveals the least to that donor. Once her consent is recorded, the set is *open*, and the donor can download it and nothing else.

She can mark a fact or a detail as private, which withholds every paper that has it, and she can say no to a set at any time. A whole set *lapses* when one of its papers expires, is removed or is withheld.

## Running it

    stet build
    ADMIN_NAME=admin ADMIN_PASSWORD='a long password' tmp/main

The two `ADMIN_` settings add the first account. The server listens on 127.0.0.1:8080 (`HOST`, `PORT`) and keeps its data in data/ (`DATA`). The data isn't encrypted, so put it on an encrypted disk, and serve it through TLS.

Run this in another shell, once for a new data folder. It needs Python 3, and curl 7.82 or later.

```sh
api=127.0.0.1:8080
field() { python3 -c "import json, sys; print(json.load(sys.stdin)['$1'])"; }
log_in() { curl -s $api/login -d "name=$1&password=a+long+password" | field token; }
token=$(log_in admin)
staff() { route=$1; shift; curl -s -H "Authorization: Bearer $token" "$api$route" "$@"; }

donor=$(staff /people --json '{"name": "relief", "password": "a long password", "role": "donor"}' | field id)
family=$(staff /families --json '{"name": "Zainab Bibi"}' | field id)

# Describe two papers that prove she is a widow, and upload their scans.
certificate=$(staff /families/$family/papers --json '{"title": "Death certificate",
  "proves": ["widowhood"], "exposes": ["husband_name"], "expires": null}' | field id)
letter=$(staff /families/$family/papers --json '{"title": "Council letter",
  "proves": ["widowhood"], "exposes": ["husband_name", "village"], "expires": null}' | field id)
echo '%PDF-1.4 the certificate' | staff /families/$family/papers/$certificate/file -X PUT --data-binary @-
echo '%PDF-1.4 the letter' | staff /families/$family/papers/$letter/file -X PUT --data-binary @-

# Find the set that reveals the least, and record her consent to it.
share=$(staff /families/$family/proposals --json '{"donor": "'$donor'", "required": ["widowhood"]}' | field id)
staff /proposals/$share/consent --json '{"statement": "Read out in Urdu. She gave her thumbprint."}' | field status

# The donor asks for both papers.
for paper in $certificate $letter; do
  curl -s -H "Authorization: Bearer $(log_in relief)" $api/shares/$share/papers/$paper
done
```

It prints `consented`, the certificate, and a `not_found` error for the letter.

## What a caseworker has to know

The vault goes only by the labels that you enter, and never reads a paper. Each detail is `mild`, `serious` or `grave`, by her own rating, or else by the fund's list, and otherwise it's `serious`. The best set shows the donor the fewest new `grave` details, then `serious`, then `mild`. Ties go to fewer new papers, and then to fewer papers.

- **A detail that changes needs a new label.** If a donor has seen her old `home_address`, her new one counts as seen under that label, however she rates it.
- **Rating a fact does nothing, and only a mark keeps it back.** Facts aren't counted when sets are compared, or listed among what a set exposes. No rating withholds a paper.
- **A mark covers only its own label.** One on `home_address` doesn't withhold a paper that's labeled `address`, so read the list of papers in its reply.
- **Refusing a spare copy of a proposal ends her consent,** so leave an unwanted copy unanswered. Withdrawing from one set withdraws all of her open sets for that donor. A refusal does the same if she has already agreed to give them each of its papers, through sets that are open or that only a date holds back.
- **A "no" that got 507 wasn't recorded, and must be sent again.** Until then her set is still open.
- **A corrected date can reopen a set,** with the consent that it had, and the reply doesn't say so. It does that even after she has refused another paper, or rated a detail `grave`. To prevent it, record her "no" to the lapsed set.
- **An upload has to be the whole file,** since `Content-Range` is ignored and a file can't be replaced. A paper isn't proposed until it has one.
- **Pictures lose their camera's notes, but PDFs don't.** A PDF is sent byte for byte, with any location that's in it or in a photo inside it. So is a picture that was stored before the vault cleaned them, until you remove it and add it again.
- **A set counts as seen only once it's downloaded.** Until then, another proposal for that donor may choose different papers for the same fact, and she could end up giving both.

## Routes

| Who | Route | What it does |
|-|-|-|
| Anyone | `POST /login` | Takes `name` and `password`, and returns a bearer `token` |
| | `GET /healthz` | Says that the server is up |
| Signed in | `POST /logout` | Ends the session |
| | `POST /password` | Takes `password` and `new_password` |
| Admin | `POST /people` | Adds an account from `name`, `password` and `role`: `donor`, `caseworker` or `admin` |
| | `PUT /people/:id/password` | Gives a donor or a caseworker a new `password` |
| | `DELETE /people/:id` | Disables anyone else, even another admin |
| | `PUT /labels` | Replaces the fund's list of labels, as in `{"labels": {"village": "mild", "sect": "grave"}}` |
| Staff | `GET /people` | Lists the accounts |
| | `GET /labels` | Shows the fund's list, in that form |
| | `POST /families`, `GET /families` | Adds a family by `name`, or lists the caller's. An admin is shown all |
| Her caseworker, or an admin | `GET`, `DELETE /families/:id` | Shows a family with its `ratings` and its `unlisted` labels, or erases it with all of its records |
| | `PUT /families/:id/caseworker` | Hands it over to `caseworker` |
| | `PUT`, `DELETE /families/:id/private-details/:label` | Marks a detail as private and lists the papers that this withholds, or lifts the mark |
| | `PUT`, `DELETE /families/:id/ratings/:label` | Records the `level` that she gives a label, or removes her rating |
| | `POST`, `GET /families/:id/papers` | Describes a paper by `title`, `proves`, `exposes` and `expires` (a date or null), or lists them |
| | `PUT`, `GET /families/:id/papers/:paper/file` | Uploads its PDF, JPEG, PNG or WebP, once, or downloads it |
| | `PUT /families/:id/papers/:paper/expires` | Corrects its `expires` (a date or null), and returns the paper |
| | `DELETE /families/:id/papers/:paper` | Removes a paper |
| | `POST`, `GET /families/:id/proposals` | Proposes a set for `donor` that proves the `required` facts, or lists the proposals |
| | `GET /proposals/:id` | Shows the set, what it `exposes` and their `levels`, its `new_details`, and its `status`: `awaiting_consent`, `consented`, `withdrawn` or `lapsed` |
| | `POST`, `DELETE /proposals/:id/consent` | Records her consent with a `statement` of how she gave it, or her refusal or withdrawal |
| | `GET /families/:id/disclosures` | Lists what each donor has downloaded |
| Donor | `GET /shares` | Lists the sets that they may download now |
| | `GET /shares/:id/papers/:paper` | Downloads one paper of a set |

An error is `{"error": CODE, "message": …}`. These are the ones that a client should expect.

| Error | When |
|-|-|
| 422 `unprovable` | A required fact can't be proved. `gaps` gives each `fact` and its `reason`: `no_paper`, `expired` or `private` |
| 422 `unknown_label` | The fund's list isn't empty, and a new paper, proposal, mark or rating has `labels` that are neither on it nor already on the family's papers, marks or ratings. Nothing is saved, not even a mark |
| 422 `no_such_donor` | A proposal or a consent isn't for an active donor. She can still say no |
| 409 `outdated` | A consent is for a proposal that shows a detail as milder than it is now. Make another |
| 422 `bad_picture` | A picture's structure is broken or cut short |

## Limits

- A label is lower-case words joined by `_`, of up to 64 bytes. The fund's list starts empty, and holds 500. A name or a title can have 200 letters, and a statement 2,000.
- A family can have 64 papers, 256 marks, 256 ratings and 2,000 proposals. A paper can have 32 facts, 32 details and a file of 16 MiB. A donor can require 32 facts at once.
- Lists of families, proposals, disclosures and shares come in pages. They take a `limit` of up to 200, and `from`, which is the previous page's `next`.
- The search is exact, and takes milliseconds for an ordinary family. With over 18 papers it may give up, with 422 `search_too_large`, as it did for seven children with five papers each. That can take anything from 0.2 s to 30 s, and at 30 s the request gets 503 instead. Either way, ask for fewer facts at once.
- A withdrawal that closes 2,000 ordinary sets takes 50 ms. With 2,000 of the largest, a "no" holds up other writes for up to 10 s, and a correction for about 3 s. A donor's list looks at each of their lapsed sets, which takes 30 ms for 10,000 ordinary ones, and up to 6 s for 2,000 of the largest.
- The vault doesn't look inside a PDF, or at a picture's pixels or color profile, so it won't notice damage or text there. A scan that's damaged on the disk gets 503, and still counts as seen.
- An id shows when a family or a paper was entered, and two donors can tell by it that they fund the same family.
- Setting the server's clock back can reopen an expired set, even if she has since withdrawn from another.

### When there's no room

Memory counts as full 8 MiB short of three quarters of `STET_MEMORY`, and the disk when it has less than 1 MiB free. An upload also has to leave twice the store's size. Whatever adds a record then gets 507, including a consent, a rating, a corrected date and a paper's first download. Everything resumes by itself once there's room.

The last room is kept for marks, her "no", removals, erasures, handovers, logins and accounts. In memory, it's enough for any mark, or to withdraw about 1,000 ordinary sets or 10 of the largest. On the disk it's a reserve of 1.25 MiB, which holds about 350 ordinary marks or 3 of the largest, and half of it withdraws about 2,000 ordinary sets or 4 of the largest. A withdrawal that doesn't fit gets 507 or 503 and closes nothing, though a mark or a removal may still close those sets. Once half of the reserve has gone, or the store can't write at all, every download by a donor gets 507.

## What's proved, and what's only tested

`stet prove` runs the proofs, and `stet test --scripts` the tests. The proofs assume that the store and sign-in work, and go by the labels that were entered and by the server's clock. They cover requests that don't panic, and not changes that an earlier release saved.

**Proposals.** It's proved that at the moment it's saved, every proposal proves its facts, with papers that have a file, are unexpired and have no label that she has marked. None of its papers can be dropped, and no other such set reveals less. It records just the details on those papers, their levels, and which are new to the donor. If no set will do, the search names exactly the facts that can't be proved, with the right reasons. It never gives `search_too_large` for 18 papers or fewer.

**Downloads.** It's proved that a donor is sent a scan only from an open set of theirs, and only after the download is recorded. An open set has her consent and no withdrawal, and all of its papers are still there, unexpired and unmarked. A set that a mark has lapsed never opens again, provided that the store never reuses an id. Lifting a mark lapses no set, and neither a rating nor the fund's list opens or closes one.

**Her "no".** It's proved that just after any "no", at least one of that set's papers is in no set that's open to the donor. Just after a withdrawal, or a refusal that's recorded as one, none of her sets is open to them. A correction doesn't reopen a set that she agreed to before she withdrew from that donor. That her "no" lasts through every later request is only tested, and so is its leaving her other sets alone when it's a plain refusal.

**Privacy.** It's proved that among staff, only her caseworker or an admin can open or change a family's records. When the check of access denies a family, a proposal or a shared paper, it gives the same 404 whatever is stored. An entry in a donor's list names no paper outside the set, and no fact that they didn't require. That no other reply gives anything away is only tested, and timing isn't checked.

**Stored records.** It's proved, and also checked on every change, that a paper and its scan are never altered but for the expiry date. Nor are a proposed set, a consent or a withdrawal. No consent is recorded for an outdated proposal, only an admin changes the fund's list, and an erased family leaves no proposal or record of a download. That a proposal is deleted only with its family is only tested.

**The rest is only tested.** That includes each route's accepting a valid request, saving what it asked for and replying with what's stored. It also includes cleaning pictures, repeated requests, accounts, paging, the limits, the search's speed, today's date in Pakistan, wiping removed data from the disk, and what survives crashes, races and a lack of room. The tests' full disk is simulated.

NOTES.md lists the rules that must always hold, and the finer points.
