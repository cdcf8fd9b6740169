# Notes

## Open questions about the spec
- May a repair that runs out of room leave the store open? Today it must be reopened (rule 8). But if the journal, the backlog or the catalog has worn, reopening fails, so the refusal that rule 19 promises can only be made before that repair is tried. The owner has accepted that such a repair can fail, so rule 8 stands.

## Rules that must always hold
1. My phone never advertises a tip that it couldn't produce after a power cut.
2. A tip that my phone has accepted is never lost or changed, wherever the battery dies, unless I refuse its author.
3. I see an author's tips in order, up to the first one that I lack, and none after it.
4. Two different tips with the same author and number are both kept and flagged. The same tip twice is just one tip.
5. A neighbor gets every tip that I have and they want and lack, their followed authors first. If we're cut off, they keep what arrived, and the next handover sends only the rest.
6. Reading an author's tips takes few page reads, however scattered their arrival was. README.md gives the bound.
7. I can add the package to a new app as README.md says, with no warning that it isn't proved, and README.md's example then runs as shown.
8. After a change has failed partway, my store writes nothing more until I reopen it. A call that only met a worn page hasn't failed partway.
9. After a repair succeeds, and until more wears, my phone opens and can produce every tip that it advertises.
10. A repair never gives up a tip that could still be read, wherever the battery dies. No other call gives up a tip, except a refusal.
11. Once a neighbor has refilled it, my phone advertises exactly what it would have if no page had worn.
12. However full my disk is, I can refuse an author and get room back.
13. A refusal drops all of that author's tips or none, and no one else's, wherever the battery dies. Dropped tips never come back by themselves.
14. My phone saves no tip from a neighbor that I don't want.
15. Each tip that I write gets my next number, and is safe under that number once the call returns. It's never a number that my phone has held for me before, even one that a repair or a refusal dropped, unless an older version dropped it or both copies of the newest root have worn.
16. To a neighbor, a tip that I write without numbering it is like any other.
17. A power cut never locks me out of my tips.
18. I never have to drop tips for room that my phone could make itself.
19. However full my disk is, worn tips never block both a repair and every refusal.

## Other rules
- Entries aren't signed, so the store believes every one. An app that fears forgery has to sign its bodies and check them itself.
- A fork doesn't end an author's history. A forked number is shown with all its versions, and the history goes on after it.
- A log starts at number 1. A phone that lacks number 1 shows nothing by that author.
- A fork that neither phone knows of shows only as a difference in an author's digest, once both hold the same numbers. That author's whole log is then sent, after everything else. This is the one exception to sending only the rest: if it's cut short, it starts over.
- Digests and checksums catch accidents. They don't stop someone who sets out to hide a fork.
- A batch whose `add`, `write` or `receive` failed may still turn up, whole, when the store is reopened. So may a repair that failed as it was committing, and then the next repair doesn't report those numbers again.
- After a failed write or sync, including on a full disk, the store can be read but refuses changes until it's reopened. After a failed read, even in regrouping, the call can just be made again.
- A batch or a step of regrouping that runs out of room before its commit is taken back, and the same call tries again, after regrouping or with a smaller step. That isn't a failure, for rule 8, unless the call ends with `full`. Such a call may have regrouped, and may fail with `damaged` if regrouping meets a worn page.
- The file never shrinks.
- The newest root page has two copies. If a power cut or wear has left only one, opening writes the other again, so opening can fail as a write does. If both wear between two openings, and no repair saves them again, that looks just like a power cut, and the last commit may be undone with no error. The owner accepts that limit.
- A root page counts as worn if it gives `io_error` three times running while another can be read. Opening then writes the newest root that it found over that page, so that a later root can't come back. An error that doesn't repeat is passed on. A file of up to 8 KB counts as blank even if none of it can be read, since a power cut in its first opening can leave it so.
- Until it's repaired, a worn page in the runs still has its tips advertised, and a history, an add or a handover that needs it fails with `damaged`. So does every add of a new tip, once regrouping has to rewrite it.
- A repair also keeps the tips of a worn page if that page was the last to be read, since they're still in memory.
- When one number's versions fill several pages, a repair keeps each that lies in sound pages. It gives one up too if the wear is in the page with an earlier version's size, or in the checksum of one of its own pages, since it then can't be found or can't be trusted.
- The file doesn't count a fork's versions. So a repair may report a fork that lost nothing, if it still has two versions, lies between the first and last numbers of a page that lost tips, and its author lost some. A fork that lost a version is always reported, and may take a second handover to refill.
- The pages in use don't include the older root. A root whose wear is only in its unused bytes doesn't count as worn. A repair frees worn pages for reuse, like any others.
- The bound on page reads is for pages that this version has packed. An older file may have nearly empty pages of tiny tips, which stay until a new entry falls in them.
- A choice that failed may still turn up, whole, when the store is reopened. Until then the store shows what it did before. But if a refusal failed as it was committing, the advertisement leaves that author out, since a power cut could take their tips (rule 1).
- A store that must be reopened rejects even a choice that would change nothing.
- Every unwanted entry in a parcel counts as declined, even one that's already held or that the parcel has twice.
- With the switch on, a neighbor doesn't refill what a repair gave up of an ordinary author, or report their forks.
- A choice fails with `damaged` only if the catalog is worn, and that needs no reopening.
- A refusal leaves a worn page that the author shares with others for a repair, which reports the others' tips. That page counts as worn from then on, even if it comes back by itself, so that the dropped tips can't (rule 13). A repair can take a worn page's tips from the backlog only until regrouping or a refusal has finished that.
- A refusal frees the author's pages in the runs at once, and the journal's or the backlog's if nobody else's tips are waiting there. It doesn't erase a page, so a dropped tip's bytes stay in the file until that page is reused.
- The room for refusals is kept as spare pages inside the file. Any other change may borrow them on a full disk, but fails with `full` if it can't give them back. Up to two more are kept for a repair, and once one has used them, the next batch has to make them up.
- Only a batch has to leave the room for regrouping free, and one of a few pages needs little or none. On a full disk, any other change may use that room up.
- Opening a file that holds tips adds any of that room and of the spare pages that it lacks, as far as the disk has room. Until those for refusals are all there, only a refusal of a held author or a repair may leave the file without them.
- An older version can't open a file that has choices. Nor can it open one in which a refused author has been made ordinary or followed again, until regrouping has finished.
- An author's last number is the highest that the store has ever held for them. If that tip was dropped and no phone has it, their history stops at the gap (rule 3) until an app fills it with `add`. A declined entry doesn't count, and nor does a number that a neighbor only advertises. Nothing lowers it, so one stray tip with the largest number stops `write` for that author for good.
- If `write` has several reasons to fail, a refused author comes first, as in `add`, then a store that must be reopened, and then having no number left.
- The version from before `write` can't open a file in which this one has refused a held author, or given up an author's highest number in a repair.
