# Notes

## Open questions
None.

## Rules that must always hold
1. A proposed set proves every fact that the donor requires, or else we are told which facts can't be proved. No paper is proposed, and no donor's download of it starts, while it's expired by the date that it has at that moment.
2. No paper in a proposed set can be dropped without losing a proof.
3. No other set would show that donor less, allowing for what they have already seen. The gravest details count first, by the levels at the moment that it's proposed.
4. A detail that she has marked as private is never exposed, even if she marks it after she has consented. A mark withholds every paper that has its label among its facts or its details, whatever the donor asked for or has seen. It stays until she has it lifted, and lifting it closes no open set.
5. A proposal tells her every detail that its papers expose, and which of those are new to the donor. Her consent is never recorded for a set that shows a detail as milder than it is at that moment.
6. A donor downloads nothing until her consent is recorded, and then only the set that she agreed to.
7. Once her "no" to a set is recorded, that donor can't download all of its papers until she consents again. If it's a withdrawal, or a refusal that counts as one, they can start no download of any of her papers until then.
8. No donor's download starts while the disk is too full to save her ordinary mark or withdrawal.
9. No paper is sent to a donor without a record of it.
10. Nobody but her caseworker and the fund's admin sees or changes her family's records. Donors are never shown ratings or levels.
11. No change to the fund's list or to a rating lifts or weakens a mark, alters a paper or a proposal, or opens or closes a share.
12. A correction of a paper's expiry date changes nothing of any paper but that date.
13. A picture that's uploaded reaches nobody with its camera's notes, and looks just as it did.
14. An upload is never called done while its paper still awaits a file.
15. The fund never loses its last active admin.

## Other rules

**Papers and labels**
- A paper is valid through the whole of its expiry date, in Pakistan's time (UTC+5). To correct anything but that date, remove the paper and add it again.
- Within a family, one label is one detail. So two people's card numbers need two labels, such as `her_cnic` and `son_cnic`.
- A paper's labels are the family's own even if it has no file. A family's `unlisted` has its own labels that the list lacks, and is empty while the list is. `unknown_label` comes straight after the check of access, so it's before `no_such_donor`, a limit's 409 and any gaps. Lifting a mark or removing a rating never gets it.
- A new name, title or statement gets 400 if it has only white space, control characters and Unicode's default-ignorable characters, such as U+200F. Any other is stored exactly as sent.
- A JPEG, PNG or WebP is stored without its Exif, XMP, comments, text, thumbnails or anything after its end, and everyone downloads that file. Its compressed pixels, color profile and orientation are kept.
- A picture is turned as its first Exif block says. An Exif block that can't be read is dropped, and doesn't make the picture broken. An orientation that's only in XMP, or a color space that's only in Exif, is lost, as it is in a browser.

**Proposals**
- Her caseworker enters a donor's requirements, since a donor who could run the search would learn what the family has and hides.
- If some facts can't be proved, the rest aren't offered. A gap's reason is `private` only if every paper for that fact is withheld by a mark. If renewing a paper would prove it, the reason is `expired`.
- A search gets 409 `changed`, and can be sent again, if the date or the family's papers, marks or disclosures change meanwhile. So it does if a detail changes level, on any of her papers that has a file.
- A proposal's `levels` never change. Its consent gets `outdated` even for a detail that the donor has seen, and every other error of a consent comes first.

**Consent and downloads**
- Consent doesn't run out by itself.
- A corrected date counts at once, and may be in the past. It revives a set whether its paper really had expired or the date was a slip. Donors aren't told of it.
- A withdrawal, even from a lapsed set, gives its record to each of her open sets for that donor, and leaves those that await her consent. One that had already lapsed stays `lapsed`. If she had consented to it, no correction revives it (rule 7), even after she consents to a new set. If the clock was set back, that can also happen to a later consent, and she has to be asked again.
- A lapsed set that no correction would revive doesn't help a refusal to count as a withdrawal.
- A donor gets the same 404 for every paper that they can't have, even when there's no room. A download that has already begun is never cut off, even by an erasure.
- A donor has seen a paper as soon as a download of it is allowed, even if that then breaks off. So a first download gets 400 `conditional` if it has If-Match, If-None-Match or If-Range, since its reply might have none of the scan.
- What a donor has seen is remembered after a withdrawal or the paper's removal, until the family is erased.

**Repeats and erasure**
- An upload that fails while its file is being saved has used its idempotency key, so another file needs a new one. A repeat stores the file even if other families have been erased or handed over since. A caller who has lost this family gets 404, whatever has happened to the paper.
- Once a family is erased, its caseworker and every admin get 409 `already_done` if they repeat any other earlier request with its key. So does a caseworker who has handed a family over. But a proposal for a family that they've lost gets 404. Removing a paper doesn't do that, so a repeat can still show its title.
- A removed paper's scan, or an erased family's, leaves the data folder at once. The rest of what was removed can stay in the store's files for a day, and a reply that was kept for a key can stay for two. The ids of a failed upload's paper and sender stay for two days, and then until the next upload that has a key.

**Room and accounts**
- With no room, any change to the list or a rating gets 507, even one that removes something. A mark can still be lifted, though a very large family's gets 507 if it's the first change to meet a full disk. Under a disk quota, which the free space doesn't show, additions go on until the store's reserve is down to 1 MiB.
- An admin chooses each person's first password and can reset a donor's or a caseworker's, so an admin is trusted not to act as them.

## Older stored data
Nothing was rewritten when the rules changed, so a store may still have any of these. A release won't open data that has fields from a later one.
- **A proposal with no levels** shows `serious` throughout.
- **A mark that isn't recorded on a paper that only proves its label** still withholds that paper. It's recorded when it's lifted, so the paper's sets stay lapsed. One that was lifted before marks covered facts left no trace.
- **A withdrawal that closed only its own set** left her other sets open, and repeating it changes nothing. They stay open until she withdraws again, from a set that isn't yet withdrawn. But no correction revives a lapsed set that she agreed to before any withdrawal, however old.
- **A refusal of papers that she had agreed to** may have closed only its own set. It isn't counted as a withdrawal, and repeating it changes nothing.
- **A failed upload that isn't in `unfinished_uploads`** is still finished by its repeat. But a caller who has lost that family gets `already_done`.
- **A picture with its camera's notes** is sent as it was stored, which is an exception to rule 13.
- **A name, a title or a statement with nothing to be seen in it** is still valid.
