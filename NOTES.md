# Notes

## Rules that must always hold
1. My phone never advertises a tip that it couldn't produce after a power cut.
2. Wherever the battery dies, my store opens again, and no tip that it has accepted is lost or changed. Only two calls give up a tip: a refusal of its author, and a repair once it can't be read.
3. I see an author's tips in order from number 1, up to the first one that I lack, and none after it.
4. Two different tips with the same author and number are both kept and flagged. The same tip twice is just one tip.
5. A neighbor gets every tip that I have and they want and lack, their followed authors first, and saves none that they don't want. If we're cut off, they keep what arrived, and the next handover sends only the rest.
6. Reading an author's tips takes few page reads, however scattered their arrival was. README.md gives the bound.
7. I can add the package to a new app as README.md says, with no warning that it isn't proved, and README.md's examples then run as shown.
8. After a change has failed partway, my store writes nothing more until I reopen it. A change that ends in a failed write or sync, or with `full`, has failed partway. That includes a repair, even if wear then stops the opening. A call that only met a worn page or a failed read hasn't, and can be made again.
9. After a repair succeeds, and until more wears, my phone opens and can produce every tip that it advertises. Once a neighbor has refilled it, it advertises exactly what it would have if no page had worn.
10. A refusal drops all of that author's tips or none, and no one else's, wherever the battery dies. Dropped tips never come back by themselves.
11. Each tip that I write gets my next number, is safe under that number once the call returns, and is like any other tip to a neighbor. It's never a number that my phone has held for me before, even one that a repair or a refusal dropped, unless an older version dropped it or both copies of the newest root have worn.
12. However full my disk is, I can refuse an author and get room back. Worn pages of regrouped tips never block both a repair and every refusal.
13. I never have to drop tips for room that my phone could make itself.

## Other rules
**Tips and handovers**
- Entries aren't signed, so the store believes every one, and its digests and checksums catch only accidents. An app that fears forgery or a hidden fork has to sign its bodies and check them itself.
- A fork that neither phone knows of shows only as a difference in an author's digest, once both hold the same numbers. The whole log that's then sent is the one exception to sending only the rest (rule 5): if it's cut short, it starts over.
- Every unwanted entry in a parcel counts as declined, even one that's already held or that the parcel has twice. With the switch on, a neighbor doesn't refill what a repair gave up of an ordinary author, or report their forks.
- A declined entry doesn't count toward an author's last number, and nor does a number that a neighbor only advertises. Nothing lowers it, so one stray tip with the largest number stops `write` for that author for good. If a dropped tip is on no phone, its author's history stops at that gap until an app fills it with `add`.

**Failures**
- If `write` has several reasons to fail, a refused author comes first, then a store that must be reopened, and then having no number left. Such a store rejects even a choice that would change nothing.
- Until it's reopened, a store whose change failed shows what it did before. But if a refusal failed as it was committing, the advertisement leaves that author out (rule 1). If a failed repair turns out to have been saved, the next one doesn't report those numbers again.
- A batch or a step of regrouping that runs out of room before its commit is taken back, and the same call tries again, after regrouping or with a smaller step. Such a call may have regrouped even if it fails, and fails with `damaged` if regrouping meets a worn page.

**Wear**
- A root page counts as worn if it gives `io_error` three times running while another can be read. An error that doesn't repeat is passed on.
- Opening writes the newest root over a copy of it that's missing or worn, and over any root page that can't be read, so that a later root can't come back. So opening can fail as a write does.
- Until it's repaired, a worn page of regrouped tips still has them advertised. Once regrouping has to rewrite that page, every add of a new tip fails with `damaged`.
- A repair doesn't check the older root, or a root's unused bytes. It frees worn pages for reuse, like any others.
- A repair can save a worn page's regrouped tips from memory if that page was the last to be read, or if they're still in a backlog that neither regrouping nor a refusal has finished.
- When one number's versions fill several pages, a repair keeps each that lies in sound pages. It gives one up too if the wear is in the page with an earlier version's size, or in the checksum of one of its own pages, since it then can't be found or can't be trusted.
- The file doesn't count a fork's versions. So a repair may report a fork that lost nothing, if it still has two versions, lies between the first and last numbers of a page that lost tips, and its author lost some. A fork that lost a version is always reported, and may take a second handover to refill.
- A refusal leaves a worn page that the author shares with others for a repair, which reports the others' tips. That page counts as worn from then on, even if it comes back by itself, so that the dropped tips can't (rule 10).

**Room**
- A refusal frees the author's regrouped pages at once, and the journal's or the backlog's if nobody else's tips are waiting there. It doesn't erase a page, so a dropped tip's bytes stay in the file until that page is reused.
- On a full disk, any other change may borrow the pages that are kept for refusals, but fails with `full` if it can't give them back. While an older file lacks some of them, only a refusal of a held author or a repair may leave it so.
- Up to two more pages are kept for a repair, and once one has used them, only a batch has to make them up. Likewise only a batch has to leave the room for regrouping free, and one of a few pages needs little or none.

**Older versions**
- The version from before choices can't open a file that has any. Nor can it open one in which a refused author has been made ordinary or followed again, until regrouping has finished. The version from before `write` can't open one in which this version has refused a held author, or given up an author's highest number in a repair.
- The bound on page reads is for pages that this version has packed. An older file may have nearly empty pages of tiny tips, which stay until a new entry falls in them.
