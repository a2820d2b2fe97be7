# Sharing the Fewest Papers

An HTTP document vault for a fund that supports widows in Pakistan. Caseworkers upload a family's papers, each with the facts it proves, the details it exposes and its expiry date. Given the facts that a donor requires, the vault proposes the set that reveals the least to that donor. Once her consent is recorded, the donor can download that set and nothing else.

## Running it

    stet build
    ADMIN_NAME=admin ADMIN_PASSWORD='a long password' tmp/main

It listens on 127.0.0.1:8080 (`HOST`, `PORT`) and keeps its data in data/ (`DATA`). The two `ADMIN_` settings add the first account. The data isn't encrypted, so put it on an encrypted disk, and serve it through TLS.

In another shell:

```sh
api=127.0.0.1:8080
field() { python3 -c "import json, sys; print(json.load(sys.stdin)['$1'])"; }
log_in() { curl -s $api/login -d "name=$1&password=a+long+password" | field token; }
token=$(log_in admin)
staff() { path=$1; shift; curl -s -H "Authorization: Bearer $token" "$api$path" "$@"; }

donor=$(staff /people --json '{"name": "relief", "password": "a long password", "role": "donor"}' | field id)
family=$(staff /families --json '{"name": "Zainab Bibi"}' | field id)

# Describe a paper, upload its scan, and keep her address private.
paper=$(staff /families/$family/papers --json '{"title": "Death certificate",
  "proves": ["widowhood"], "exposes": ["husband_name"], "expires": null}' | field id)
echo '%PDF-1.4 a scan' | staff /families/$family/papers/$paper/file -X PUT --data-binary @-
staff /families/$family/private-details/home_address -X PUT

# Find the set, and record her consent to it.
share=$(staff /families/$family/proposals --json '{"donor": "'$donor'", "required": ["widowhood"]}' | field id)
staff /proposals/$share/consent --json '{"statement": "Read out in Urdu. She gave her thumbprint."}'

curl -s -H "Authorization: Bearer $(log_in relief)" $api/shares/$share/papers/$paper
```

## Routes

| Who | Route | What it does |
|-|-|-|
| Anyone | `POST /login` | Takes `name` and `password`, and returns a bearer `token` |
| | `GET /healthz` | Says that the server is up |
| Signed in | `POST /logout` | Ends the session |
| | `POST /password` | Takes `password` and `new_password` |
| Admin | `POST /people` | Adds an account from `name`, `password` and `role`: `donor`, `caseworker` or `admin` |
| | `PUT /people/:id/password` | Gives a donor or a caseworker a new `password` |
| | `DELETE /people/:id` | Disables a donor or a caseworker |
| Staff | `GET /people` | Lists the accounts |
| | `POST /families`, `GET /families` | Adds a family by `name`, or lists the caller's. An admin is shown all |
| Her caseworker, or an admin | `GET`, `DELETE /families/:id` | Shows a family, or erases it with all of its records |
| | `PUT /families/:id/caseworker` | Hands it over to `caseworker` |
| | `PUT`, `DELETE /families/:id/private-details/:label` | Marks a detail as private and lists the papers that this withholds, or lifts the mark |
| | `POST`, `GET /families/:id/papers` | Describes a paper by `title`, `proves`, `exposes` and `expires` (a date or null), or lists them |
| | `PUT`, `GET /families/:id/papers/:paper/file` | Uploads its PDF, JPEG, PNG or WebP, once, or downloads it |
| | `DELETE /families/:id/papers/:paper` | Removes a paper |
| | `POST`, `GET /families/:id/proposals` | Proposes a set for `donor` that proves the `required` facts, or lists the proposals |
| | `GET /proposals/:id` | Shows the set, what it `exposes`, its `new_details`, and its `status`: `awaiting_consent`, `consented`, `withdrawn` or `lapsed` |
| | `POST`, `DELETE /proposals/:id/consent` | Records her consent with a `statement` of how she gave it, or her refusal or withdrawal |
| | `GET /families/:id/disclosures` | Lists what each donor has downloaded |
| Donor | `GET /shares` | Lists the sets that they may download now |
| | `GET /shares/:id/papers/:paper` | Downloads one paper of a set |

- Facts and details are labels that the fund chooses: lower-case words joined by `_`, of up to 64 bytes.
- An error is `{"error": CODE, "message": …}`. If a fact can't be proved, the reply is 422 `unprovable`, with `gaps` such as `[{"fact": "income", "reason": "expired"}]`. The other reasons are `no_paper` and `private`.
- Lists of families, proposals, disclosures and shares take `limit` and `from`, which is the previous page's `next`.
- A family can have 64 papers, 256 private details and 2,000 proposals. A paper can have 32 facts, 32 details and a file of 16 MiB, and a donor can require 32 facts at once.
- The search is exact, and takes milliseconds for an ordinary family. If a large collection is too tangled, it gives up after some seconds with 422 `search_too_large`, and doesn't guess.

## What's proved, and what's tested

**Proved of the search,** for any papers, requirements, private details and history that it's given:
- A proposed set proves every required fact, with papers that are unexpired and expose no private detail.
- If there's no such set, it names exactly the facts that can't be proved.
- No paper in the set can be dropped without losing a proof.
- No other such set has fewer details that are new to the donor. Ties go to fewer new papers, and then to fewer papers.
- It never gives up on a family with 18 papers or fewer.

**Proved of access,** assuming that the store and sign-in work:
- A paper is released to a donor only if it's in a stored set for that donor, to which she has consented and from which she hasn't withdrawn. At that moment every paper in the set is unexpired and exposes no private detail.
- For staff, a family's records open only to its caseworker or an admin.

**Checked on every change:** papers, scans, proposed sets and consents are never rewritten, a withdrawal is final, only her caseworker or an admin changes a family or its proposals, and an erased family leaves no rows.

**Only tested:** the routes around those proofs, which gather the search's input, work out today's date, save the set, record downloads and send the released file. So are the reason given for each gap, that lifting a mark doesn't revive a consent, that a donor who is entitled to a paper gets it, and what survives crashes and races.

**Not checked at all:** that a caseworker's labels are true and complete. The vault doesn't read scans, and sends them byte for byte, including any location that a camera stored in a photo.
