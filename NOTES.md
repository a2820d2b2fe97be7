# Notes

## Open questions
None.

## Rules that must always hold
1. A proposed set proves every fact that the donor requires, with papers that haven't expired. Otherwise we are told which facts can't be proved.
2. No paper in a proposed set can be dropped without losing a proof.
3. No other set would show that donor less, allowing for what they have already seen. The gravest details count first, by the levels at the moment that it's proposed.
4. A detail that she has marked as private is never exposed, even if she marks it after she has consented. A mark withholds every paper that has its label among its facts or its details, whatever the donor asked for.
5. A donor downloads nothing until her consent is recorded, and then only the set that she agreed to.
6. Nobody but her caseworker and the fund's admin sees or changes her family's records.
7. A proposal tells her every detail that its papers expose, and which of those are new to the donor.
8. No paper is sent to a donor without a record of it.
9. A private mark stays until she has it lifted, and lifting it closes no open set.
10. A picture that's uploaded reaches nobody with its camera's notes, and looks just as it did.
11. Once she withdraws a consent, that donor can start no download of her papers until she consents again.
12. The fund never loses its last active admin.
13. Her consent is never recorded for a set that shows a detail as milder than it is at that moment.
14. No change to the fund's list or to a rating lifts or weakens a mark, alters a paper or a proposal, or opens or closes a share.
15. Donors are never shown ratings or levels.
16. A correction of a paper's expiry date changes nothing of any paper but that date.
17. No paper is proposed, and no download of it by a donor starts, while it's expired by the date that it has at that moment.
18. No donor's download starts while the disk is too full to save her ordinary mark or withdrawal.
19. Once her "no" to a set is recorded, that donor can't download all of its papers until she consents again.
20. An upload is never called done while its paper still awaits a file.

## Other rules
- A set reveals the least if it has the fewest `grave` details that are new to this donor, then the fewest new `serious` ones, and then the fewest new `mild` ones. Ties go to the fewest papers that are new to them, and then to the fewest papers.
- A detail's level is her rating, whether higher or lower, or else the list's, or else `serious`. A rating withholds no paper.
- A proposal's `levels` never change, and one that was stored before there were levels shows `serious` throughout. Its consent gets 409 `outdated` while any detail in `exposes` has a higher level than it shows, even one that the donor has seen. Every other refusal of a consent comes first.
- Her caseworker enters a donor's requirements. A donor who could run the search would learn what the family has and hides.
- If some facts can't be proved, the rest aren't offered.
- Consent doesn't run out by itself. It lasts until she withdraws it, and opens the set whenever all of its papers can be shared.
- While the fund's list isn't empty, a new paper, proposal, mark or rating may use only listed labels and the family's own, which are those now on its papers, marks and ratings. A paper counts even if it has no file. `unknown_label` comes straight after the check of access, so it's before `no_such_donor`, a limit's 409 and any gaps. Lifting a mark or removing a rating never gets it.
- A mark covers only its own label. So one on `home_address` doesn't cover an older paper that's labeled `address`, which the family's `unlisted` points out.
- A new family's name, paper's title or consent's statement gets 400 if it has only white space, control characters and Unicode's default-ignorable characters, such as U+200F. Any other is stored exactly as sent.
- A paper is valid through the whole of its expiry date, in Pakistan's time (UTC+5).
- A paper isn't proposed until its file has been uploaded. To correct anything but its expiry date, remove it and add it again.
- A picture is turned as its first Exif block says. An Exif block that can't be read is dropped, and doesn't make the picture broken. An orientation that's only in XMP, or a color space that's only in Exif, is lost, as it is in a browser.
- An upload that fails while its file is being saved, as on a full disk, has used its idempotency key. The same upload can be repeated with that key, and another needs a new one. The repeat stores the file even if other families have been erased or handed over since. If the caller has lost this family it gets 404, whatever has happened to the paper, or `already_done` if the upload failed before rule 20.
- Within a family, one label is one detail. So two people's card numbers need two labels, such as `her_cnic` and `son_cnic`.
- A private detail is withheld even from a donor who has already seen it.
- A whole set lapses when any of its papers expires, is removed or is withheld by a mark. Lifting the mark doesn't revive it. That goes for a mark that was stored before marks covered facts, unless it had been lifted by then.
- Correcting an expired paper's date revives each set that nothing else holds back, with the consent that it had. That goes for a paper that really had expired, as well as for a slip. Donors aren't told of a correction.
- A set that had already lapsed stays `lapsed` when she withdraws from another. If she had consented to it, for that same donor, no correction revives it (rule 11), even after she consents to a new set. That goes for withdrawals from before dates could be corrected.
- A refusal that counts as a withdrawal is one for every rule here. A lapsed set that no correction would revive doesn't help it to count. A refusal that was stored before rule 19 closed only its own set, and repeating it changes nothing.
- A withdrawal that was recorded before rule 11 doesn't close her other sets, and nor does repeating it. A set that it left open stays open until she withdraws again, from a set that isn't yet withdrawn. But once it lapses, no correction revives it.
- A withdrawal or a lapse stops new downloads. One that has already begun isn't cut off.
- What a donor has seen is remembered after a withdrawal or the paper's removal, until the family is erased.
- A removed paper's scan, or an erased family's, is deleted from the data folder at once. The rest of what was removed can stay in the store's files for a day. A reply that was kept for an idempotency key can stay for two. The ids of a failed upload's paper and sender stay for two days, and then until the next upload that has a key.
- Once a family is erased, its caseworker and every admin get 409 `already_done` if they repeat an earlier request with its idempotency key. So does a caseworker who has handed a family over. The exceptions are an upload that failed, and a proposal for a family that they've lost, which gets 404. Removing a paper doesn't do that, so a repeat can still show its title.
- A donor has seen a paper as soon as a download of it is allowed, even if that then breaks off. Consent alone doesn't count. So a donor's first download of a paper gets 400 `conditional` if it has If-Match, If-None-Match or If-Range, since its reply might have none of the scan.
- A donor is shown ids, and which of their required facts each paper proves. They get the same 404 for every paper that they can't have. An id shows when a family or a paper was entered, and two donors get the same id for a family.
- A gap's reason is `private` only if every paper for that fact is withheld by a mark. If renewing a paper would prove it, the reason is `expired`.
- If the family's papers, marks or disclosures, or the date, change during a search, the request gets 409 `changed` and can be sent again. So it does if a detail on any of her papers that has a file changes level.
- When the server's memory or its disk is full, any change to the list, a rating or an expiry date gets 507, as whatever adds a record does. A mark or a removal can still close sets that are too many for one withdrawal.
- Every download by a donor saves a change to the store, so none starts while the store can't save, whatever the reason.
- An admin chooses each person's first password and can reset a donor's or a caseworker's, so an admin is trusted not to act as them.
