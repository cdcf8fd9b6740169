# Notes

## Open questions about the spec
None.

## Rules that must always hold
1. My phone never advertises a tip that it couldn't produce after a power cut.
2. A tip that my phone has accepted is never lost or changed, wherever the battery dies.
3. I see an author's tips in order, up to the first one that I lack, and none after it.
4. Two different tips with the same author and number are both kept and flagged. The same tip twice is just one tip.
5. A neighbor gets every tip that I have and they lack. If we're cut off, they keep what arrived, and the next handover sends only the rest.
6. Reading an author's tips takes few page reads, however scattered their arrival was. README.md gives the bound.
7. I can add the package to a new app as README.md says, with no warning that it isn't proved, and README.md's example then runs as shown.
8. After a change has failed partway, my store writes nothing more until I reopen it.

## Other rules
- Entries aren't signed, so the store believes every one. An app that fears forgery has to sign its bodies and check them itself.
- A fork doesn't end an author's history. A forked number is shown with all its versions, and the history goes on after it.
- A log starts at number 1. A phone that lacks number 1 shows nothing by that author.
- A fork that neither phone knows of shows only as a difference in an author's digest, once both hold the same numbers. That author's whole log is then sent, after everything else. This is the one exception to sending only the rest: if it's cut short, it starts over.
- Forks need handovers in both directions, and up to three of each.
- Digests and checksums catch accidents. They don't stop someone who sets out to hide a fork.
- A batch whose `add` or `receive` failed may still turn up, whole, when the store is reopened.
- After a failed write or sync, including on a full disk, or any failure in regrouping, the store can be read but refuses changes until it's reopened. After any other failed read, the call can just be made again.
- Regrouping writes new pages before it frees old ones, so it needs spare room, and an add can fail with `full` for that reason. The file never shrinks, and entries are never deleted.
- The newest root page has two copies. If a power cut or wear has left only one, opening writes the other again, so opening can fail as a write does. If both wear between two openings, that looks just like a power cut, and the last commit may be undone with no error. The owner accepts that limit.
- Any other worn page isn't repaired. Whatever needs it fails with `damaged`: opening, a history, a parcel, or an add that has to regroup it.
- The bound on page reads is for pages that this version has packed. An older file may have nearly empty pages of tiny tips, which stay until a new entry falls in them.
- A file of at most two pages that isn't a store counts as blank, and is overwritten. A longer one is refused.
- Only one store may be open on a file at a time.
