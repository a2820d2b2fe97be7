# Reviews

## 2027-01-09, a second review, of commit f5e0fbc
I looked where the review below didn't, and found two small bugs. Neither sends a paper against what's stored. The first gap for the owner matters more than either.

To fill the disk, I ran the built server under a tracer that limited its data folder's size. Writes past that failed as on a full disk, and space that the server freed could be used again.

### Bugs, worst first
**1. An upload that failed is then called done, though its paper has no file.**
- Input: the disk has 4 MiB free. A caseworker uploads a PDF of 8 MiB with an idempotency key, and gets 507. They make room by erasing another of their families, and repeat the upload with that key.
- Right: 204 with the file stored, or at least a refusal that doesn't say it was done. NOTES.md says of an upload that fails "as on a full disk" that it "can be repeated with that key". Its rule that a repeat gets `already_done` after an erasure conflicts with that here.
- Seen: 409 `already_done`, "this write was already done", with `x-already-done: 1`, and `has_file` is false. A client that believes it has lost the scan. A new key gets 204.
- An admin's upload goes the same way when a caseworker erases one of theirs. No full disk is needed: I also killed the server during an upload, and then erased or handed over another family before the repeat. With neither, the repeat stored the file.

**2. A repeated proposal gets 404 after an erasure, where 409 is promised.** This shows nothing of the family.
- Input: an admin sends `POST /families/:id/proposals` with an idempotency key, erases that family, and repeats the proposal with the key.
- Right: 409 `already_done`, which NOTES.md gives for "any earlier request".
- Seen: 404 `not_found`.

### For the owner to decide
README.md, NOTES.md or a ticket names each of these, and some are as a ticket asked. I tried each, and each could hurt her.
1. **On a full disk she can't say no, and the donor still downloads.** Once the disk is full, staff's ordinary requests still succeed, by using up the store's reserve, and only the log warns of it. After 3,308 new families, a mark, a withdrawal, a correction, a removal, an erasure and a login all got 507, and still did 20 s later. In another run, so did disabling the donor. After each, the donor got 200 for a paper that they'd had before. Earlier, with some reserve left, a withdrawal and a mark worked. Should room be kept for her on the disk, as it is in memory?
2. **Her "no" can land on a twin of her set.** The same proposal is sent twice with no key, and she consents to the first. Her withdrawal is recorded on the second, which is at the top of the list and has the same papers. It gets 204 and shows `withdrawn`, but counts as a refusal, so the donor still downloads through the first.
3. **A new address counts as already seen.** The donor downloaded her old bill, with `home_address`. She moves, and it's replaced by a new bill with that label, which she rates `grave`. The search chose the new bill over a letter with one `mild` detail, and its `new_details` was empty.
4. **Rating a fact does nothing.** She rates `disability` as `grave`, with 204. For `widowhood`, the search still chose a paper that also proves `disability` over one with two `serious` details. Nothing in the proposal names `disability`, and her consent got 200.
5. **A set that she has agreed to isn't allowed for until it's downloaded.** She consents to a letter that proves `residence` and `widowhood`. A proposal for `widowhood` then chose her death certificate, with `cause_of_death`. She could still consent to it after the donor had downloaded the letter, so the donor got both.
6. **A widow with seven children can get no proposal for all of them.** Each child has five papers, with labels of their own. Two prove age and parent, one age and school, and two school and parent. Each exposes the child's name and one detail of its own. Asking for those 21 facts got 422 `search_too_large` after 0.2 s, and not "some seconds". Six children took 0.08 s.
7. **Part of a PDF can become its file for good.** An upload of 8 bytes with `Content-Range: bytes 0-7/100` got 204, and was stored as the whole file.
8. **Two donors can tell that they fund the same family,** since `GET /shares` gives both the same id for it.

The earlier review's third bug goes for a consent too: a `statement` of only U+200F got 200.

### What I tried, and found right
- Names and passwords in Urdu and at their limits, resets, and an admin disabling their own id in other spellings. The log had no name, title or label of a family's.
- A donor's paging and headers after each way that a set closes, twelve odd ways of asking for a first download, one that took 90 s, and resuming one after a withdrawal.
- Repeated JSON fields, forms in place of JSON, uploads that break off, and replacing files in a family that has its full 1 GiB.
- Removing, handing over, marking, erasing and logging in with memory full, for families of up to the largest size, also after a restart and a kill.
- A journal that's cut short, damaged or missing. The server refused to start, or logged the torn end that it dropped. Also swapped and altered scans, a data folder behind a link, a second server on the same folder, and scans left by a kill.
- Data of 60 random families from each of commits e1c6258 and 07f4197. Going back to 07f4197 is refused once a set is kept lapsed.
- 40 made-up families of 28 to 56 papers, whose slowest search took 0.2 s, and a donor with 6,000 of the largest sets lapsed, whose list took 7 s.

I didn't try a real full disk, or a WebP from a real camera or editor.

## 2027-01-09, of commit 87aa20a
I found three small bugs. None loses data, or sends a paper against what's stored.

### Bugs, worst first
**1. A tangled search runs for 30 s and gets 503, where it should give up with 422.**
- Input: a family with 64 papers, each with its file and no expiry. Paper `i`, from 0 to 63, proves `f{i / 2}`, rounded down. It exposes 24 details of its own, `u{i}_0` to `u{i}_23`, and `d{(7 * i * (2 * j + 1) + j * j) % 149}` for `j` from 0 to 7. The fund's list is empty. Ask for a proposal of `f0` to `f31`.
- Right: the set, or 422 `search_too_large` "after some seconds", as README.md says. That reply tells the caseworker to ask for fewer facts.
- Seen: 503 `unavailable`, "it can't be done now", after 30.0 s on an idle server, which tells them to try the same thing again. Of four sent at once, three got that and one got the 422 after 29 s. With 8 details of its own on each paper the 422 took 16 s, and with none 5 s. A faster machine may just make it.

**2. A large family's mark can be refused just after memory fills.**
- Input: `STET_MEMORY=128M`. She has 64 papers, each with 5 facts, 5 details and a title of 200 Urdu letters. Labels are 64 bytes, and one fact is on every paper. She has consented to one paper, and the donor has downloaded it. Add large proposals for another family until 507, and then families until 507, much as test/full.stet does. At once, mark the fact that her papers share.
- Right: 200, and the set lapses. NOTES.md says that room is kept "so that she can still mark a detail", and gives a limit only for withdrawals.
- Seen: 507 `memory`, and the donor's next download got 200. So it went with 32 or 64 papers of the largest size, in all five runs. Sending the mark again worked within a second, and so did waiting 5 s first. Families of 10 and 16 papers weren't refused.

**3. A name or a title can be blank.**
- Input: `POST /families` with `{"name": " \u200f "}`, or a paper titled `"\u200f"`. That's the right-to-left mark, which has no width and comes with pasted Urdu.
- Right: 400. NOTES.md refuses a text of only white space, "which includes Unicode's spaces and zero-width characters".
- Seen: 201. A name of U+200E or U+061C gets that too, while U+200B to U+200D get 400.

### For the owner to decide
README.md or NOTES.md names each of these gaps, and some are as a ticket asked. I tried each, and each could hurt her.
1. **A correction can reopen a set after she has said no.** She consents to her card, and it lapses by its date. She refuses the passport that's proposed in its place, and rates `cnic`, which is on both, as `grave`. The card's date is corrected, and the donor downloads it. The correction's reply doesn't say that a set has reopened. Should it, or should a later refusal keep the set closed?
2. **A mark misses another word for the same thing.** Her old bill exposes `address`, and she marks `home_address`. The reply is 200 with no `withheld_papers`, and the donor still downloads the bill. And while the fund has a list, a mark on a word that it lacks, such as `caste`, gets 422 and isn't kept.
3. **A photo's notes can still reach a donor,** inside a PDF or in a picture that an early release stored. Text in a color profile is kept too.
4. **A withdrawal that an early release stored leaves her other set open.** The donor downloaded the same paper through it, even after the withdrawal was sent again and got 204. Should such sets be closed, or listed for her caseworker?
5. **With memory full, two ways of closing a set fail.** Correcting a date to yesterday got 507, and so did a withdrawal that had 1,000 sets to close. The donor's download got 200 after each. A mark still closed them.
6. **Setting the clock back undoes a withdrawal for a set that had just expired.** She withdrew from another set the day after it expired. With the simulated clock put back a day, it was `consented` again, and the donor downloaded it.
7. **A download that has begun runs to its end,** even if the family is erased meanwhile. The donor got all 16 MiB.
8. **A damaged scan counts as seen.** With its file cut short on the disk, the donor got 503 and none of it, but the download was recorded. So later searches take its details as known to them. Damage before an upload can go unnoticed too: half a JPEG with an end marker got 204, and so did a PDF of five bytes.
9. **What's removed lingers.** Repeating a request with its idempotency key showed a removed paper's title, and that title was still in the store's files just after the family was erased.
10. **An admin can act as a donor** by resetting their password. The download that I then made went through as the donor's.

### What I tried, and found right
- 48,000 random steps over 400 families, against a model of my own that tries every set: papers, marks, ratings, the list, proposals, consents, withdrawals, corrections and downloads, with 20 kills and restarts.
- 400 races of two corrections, a withdrawal, a download and a search, and 24 large uploads at once.
- A stranger, another donor and another caseworker on a family's routes. Odd dates, labels, ids and paging. Conditional downloads, repeated idempotency keys, and the same file in two families.
- 600 JPEGs and PNGs from other sources. Three broken ones were refused, and all 596 that decode kept their pixels. Also made-up pictures of all three kinds with notes, the largest ones, 2,500 damaged ones, and an upload that took 45 s.
- 64 files of 16 MiB in one family, and listing, withdrawing and erasing 2,000 of the largest sets.
- Opening data that commit e31a8a8 had saved.

I didn't try a full disk, or a WebP from a real camera or editor.
