# Reviews

## 2027-01-09, of commit 87aa20a
I found three small bugs. None loses data, or sends a paper against what's stored.

### Bugs, worst first
**1. A tangled search runs for 30 s and gets 503, where it should give up with 422.**
- Input: a family with 64 papers, each with its file and no expiry. Paper `i`, from 0 to 63, proves `f{i / 2}`, rounded down. It exposes 24 details of its own, `u{i}_0` to `u{i}_23`, and `d{(7 * i * (2 * j + 1) + j * j) % 149}` for `j` from 0 to 7. The fund's list is empty. Ask for a proposal of `f0` to `f31`.
- Right: the set, or 422 `search_too_large` "after some seconds", as README.md says. That reply tells the caseworker to ask for fewer facts.
- Seen: 503 `unavailable`, "it can't be done now", after 30.0 s on an idle server, which tells them to try the same thing again. Of four sent at once, three got that and one got the 422 after 29 s. With 8 details of its own on each paper the 422 took 16 s, and with none 5 s. A faster machine may just make it.

**2. A large family's mark can be refused just after memory fills.**
- Input: `STET_MEMORY=128M`. She has 64 papers, each with 5 facts, 5 details and a title of 200 Urdu letters. Labels are 64 bytes, and one fact is on every paper. She has consented to one paper, and the donor has downloaded it. Add large proposals for another family until 507, and then families until 507, much as test/full.stet does. At once, mark the fact that her papers share.
- Right: 200, and the set lapses. NOTES.md says that room is kept "so that she can still mark a detail", and gives a limit only for withdrawals.
- Seen: 507 `memory`, and the donor's next download got 200. So it went with 32 or 64 papers of the largest size, in all five runs. Sending the mark again worked within a second, and so did waiting 5 s first. Families of 10 and 16 papers weren't refused.

**3. A name or a title can be blank.**
- Input: `POST /families` with `{"name": " \u200f "}`, or a paper titled `"\u200f"`. That's the right-to-left mark, which has no width and comes with pasted Urdu.
- Right: 400. NOTES.md refuses a text of only white space, "which includes Unicode's spaces and zero-width characters".
- Seen: 201. A name of U+200E or U+061C gets that too, while U+200B to U+200D get 400.

### For the owner to decide
README.md or NOTES.md names each of these gaps, and some are as a ticket asked. I tried each, and each could hurt her.
1. **A correction can reopen a set after she has said no.** She consents to her card, and it lapses by its date. She refuses the passport that's proposed in its place, and rates `cnic`, which is on both, as `grave`. The card's date is corrected, and the donor downloads it. The correction's reply doesn't say that a set has reopened. Should it, or should a later refusal keep the set closed?
2. **A mark misses another word for the same thing.** Her old bill exposes `address`, and she marks `home_address`. The reply is 200 with no `withheld_papers`, and the donor still downloads the bill. And while the fund has a list, a mark on a word that it lacks, such as `caste`, gets 422 and isn't kept.
3. **A photo's notes can still reach a donor,** inside a PDF or in a picture that an early release stored. Text in a color profile is kept too.
4. **A withdrawal that an early release stored leaves her other set open.** The donor downloaded the same paper through it, even after the withdrawal was sent again and got 204. Should such sets be closed, or listed for her caseworker?
5. **With memory full, two ways of closing a set fail.** Correcting a date to yesterday got 507, and so did a withdrawal that had 1,000 sets to close. The donor's download got 200 after each. A mark still closed them.
6. **Setting the clock back undoes a withdrawal for a set that had just expired.** She withdrew from another set the day after it expired. With the simulated clock put back a day, it was `consented` again, and the donor downloaded it.
7. **A download that has begun runs to its end,** even if the family is erased meanwhile. The donor got all 16 MiB.
8. **A damaged scan counts as seen.** With its file cut short on the disk, the donor got 503 and none of it, but the download was recorded. So later searches take its details as known to them. Damage before an upload can go unnoticed too: half a JPEG with an end marker got 204, and so did a PDF of five bytes.
9. **What's removed lingers.** Repeating a request with its idempotency key showed a removed paper's title, and that title was still in the store's files just after the family was erased.
10. **An admin can act as a donor** by resetting their password. The download that I then made went through as the donor's.

### What I tried, and found right
- 48,000 random steps over 400 families, against a model of my own that tries every set: papers, marks, ratings, the list, proposals, consents, withdrawals, corrections and downloads, with 20 kills and restarts.
- 400 races of two corrections, a withdrawal, a download and a search, and 24 large uploads at once.
- A stranger, another donor and another caseworker on a family's routes. Odd dates, labels, ids and paging. Conditional downloads, repeated idempotency keys, and the same file in two families.
- 600 JPEGs and PNGs from other sources. Three broken ones were refused, and all 596 that decode kept their pixels. Also made-up pictures of all three kinds with notes, the largest ones, 2,500 damaged ones, and an upload that took 45 s.
- 64 files of 16 MiB in one family, and listing, withdrawing and erasing 2,000 of the largest sets.
- Opening data that commit e31a8a8 had saved.

I didn't try a full disk, or a WebP from a real camera or editor.
