# Notes

## Open questions about the spec
The spec doesn't settle these. "Other rules" says what the store does today.
1. **Should one worn page stop a phone from passing on and taking tips?** With one bit flipped in a store of 10,000 tips, a blank neighbor got none of them in six handovers. Once new tips fell in that page, adds by every author failed too. That falls short of rules 1 and 5, if they're meant to cover wear as well as power cuts. The alternative is to drop the page's numbers from the summary, so that neighbors send them again. Then a history could get shorter, and the store would delete entries.
2. **Should a fork that neither phone knows of be found in short meetings?** A fork at number 900 of 1,000 was still unflagged after 50 meetings that each carried two parcels each way. The alternative is to compare digests of ever smaller ranges, which needs a new kind of message. Digests of ranges could also find a fork while the phones hold different numbers.
3. **Should a small tip be taken when there's no room to regroup?** On a disk of 1,000 pages, after one batch of 600, the store took 26 more tips and then refused every one, since its unfinished regrouping had filled the rest. The alternatives are to refuse a batch that there's no room to regroup, or to put off regrouping and let the journal, which is kept in memory, grow. Both need a way to ask the disk how much room it has.
4. **Should opening a blank disk be a separate call?** A first root that a power cut has garbled looks just like someone else's small file, so opening overwrites a file of up to 8 KB. With a separate `create`, `open` could refuse it, but each app would have to decide what to do after such a cut.

## Rules that must always hold
1. My phone never advertises a tip that it couldn't produce after a power cut.
2. A tip that my phone has accepted is never lost or changed, wherever the battery dies.
3. I see an author's tips in order, up to the first one that I lack, and none after it.
4. Two different tips with the same author and number are both kept and flagged. The same tip twice is just one tip.
5. A neighbor gets every tip that I have and they lack. If we're cut off, they keep what arrived, and the next handover sends only the rest.
6. Reading an author's tips takes few page reads, however scattered their arrival was. README.md gives the bound.
7. I can add the package to a new app as README.md says, with no warning that it isn't proved, and README.md's example then runs as shown.
8. After a change has failed partway, my store writes nothing more until I reopen it.

## Other rules
- Entries aren't signed, so the store believes every one. An app that fears forgery has to sign its bodies and check them itself.
- A fork doesn't end an author's history. A forked number is shown with all its versions, and the history goes on after it.
- A log starts at number 1. A phone that lacks number 1 shows nothing by that author.
- A fork that neither phone knows of shows only as a difference in an author's digest, once both hold the same numbers. That author's whole log is then sent, after everything else. This is the one exception to sending only the rest: if it's cut short, it starts over, so meetings that are always too short for the log never find the fork.
- Digests and checksums catch accidents. They don't stop someone who sets out to hide a fork.
- A batch whose `add` or `receive` failed may still turn up, whole, when the store is reopened.
- After a failed write or sync, including on a full disk, or any failure in regrouping, the store can be read but refuses changes until it's reopened. After any other failed read, the call can just be made again.
- Regrouping writes new pages before it frees old ones, so it needs spare room, at least as much as the journal holds, which includes the whole of a large batch. Without it, every add of a new tip fails with `full` once regrouping is due, until the disk has more room. The file never shrinks, and entries are never deleted.
- The newest root page has two copies. If a power cut or wear has left only one, opening writes the other again, so opening can fail as a write does. If both wear between two openings, that looks just like a power cut, and the last commit may be undone with no error. The owner accepts that limit.
- Any other worn page isn't repaired, and whatever needs it fails with `damaged`. If it's in the catalog, the journal or the backlog, the store can't be opened. If it's in the runs, its tips are still advertised, and a history or an add that looks one up fails. A handover that reaches it can't go on to later tips, by any author. Once regrouping has to rewrite it, every add of a new tip fails for good.
- The bound on page reads is for pages that this version has packed. An older file may have nearly empty pages of tiny tips, which stay until a new entry falls in them.
- A file of at most two pages that isn't a store counts as blank, and is overwritten. A longer one is refused.
