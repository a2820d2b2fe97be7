# Notes

## Open questions
- **What is "revealing the least"?** Taken as: the fewest private details that are new to this donor, then the fewest papers that are new to them, then the fewest papers. Every detail weighs the same.
- **When has a donor "seen" a paper?** Taken as: once they have started to download it. Consent alone doesn't count.
- **If some facts can't be proved, should the rest be offered?** Taken as no, since she would reveal papers for a request that may fail anyway.
- **Should consent run out by itself?** Taken as no. It lasts until she withdraws it or a paper in the set can no longer be shared.

## Rules that must always hold
1. A proposed set proves every fact that the donor requires, with papers that haven't expired. Otherwise we are told which facts can't be proved.
2. No paper in a proposed set can be dropped without losing a proof.
3. No other set would reveal less to that donor, allowing for what they have already seen.
4. A detail that she has marked as private is never exposed, even if she marks it after she has consented.
5. A donor downloads nothing until her consent is recorded, and then only the set that she agreed to.
6. Nobody but her caseworker and the fund's admin sees or changes her family's records.
