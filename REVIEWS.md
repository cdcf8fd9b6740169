# Reviews

## 2027-01-07, at 1cfe695
**No bug found.**

### What I tried
- 12,000 drawn runs of 120 steps against a model of my own, with up to 400 authors and bodies from nothing to two pages, many of them near half a page or a whole one. They mixed batches, parcels, `write`, choices, regrouping, wear and repairs with power cuts, `io_error`s and a full disk. I compared every tip, the summary, the numbers that `write` gave and the bound on page reads, and checked that a repair reported each loss. Each run ended by refusing every author on a full disk and writing a new tip. All agreed.
- Large and awkward inputs. 300,000 calls of `write` took 4 s, and 100,000 by different authors 11 s. 200,000 tips added singly in reverse, 5,000 versions of one number, 150 bodies of 2 MB, one of 200 MB, and finding a fork in a log of 200,000 each took under 3 s. Refusing 1,000 authors in turn took 4 s once regrouped, and 20 s with 300,000 tips in the journal.
- Files cut short, a file that isn't a store, and the gaps below.

### For the owner to decide
README.md or NOTES.md names or allows each of these, so I don't count them as bugs. I saw each one, and each could hurt a farmer. The worst is first.

1. **One worn bit can cost every tip on the phone.** Regroup 5,000 tips, write one more, and flip a bit in its journal page. `open` fails with `damaged`, and nothing can repair it. An open store isn't always safe either. If the page with tip 5,000 wears too, a later `write` fails with `damaged`, `repair` answers `must_reopen`, and reopening fails. So README.md's recipe for a worn page closes the last readable copy. A repair of a worn journal on a full disk also leaves a file that won't open. Should opening be able to give up just the worn part?
2. **A page that the disk can't read at all is never repaired.** With a `Disk` that always gives `io_error` for the page with an author's last tips, `repair` fails with that error. After 16 more tips by that author, `write` fails too, and after reopening it fails for another author as well. Real flash may wear in this way.
3. **A refusal may give no room back,** though rule 12 says that it does. Add one batch with 10,000 tips of 100 bytes by author 1 and 500 by author 2, fill the disk, and refuse author 1. That drops 95% of the tips, but `write` and `regroup` still fail with `full`, also after reopening. Author 2, who may be the farmer, is the only one left to refuse.
4. **A large tip can stop small ones, with plenty of room free.** Regroup a 2 MB tip by author 5 and 8,000 small ones by author 1, on a disk that can't grow. After 27 one-byte tips by author 5, `write` fails with `full` for either author, with 254 pages free and 27 in the journal. README.md says only that regrouping needs "at least as much as the journal holds".
5. **A farmer's new tips can stay out of their history.** A neighbor's stray tip 1,000,000 under their name makes the next `write` return 1,000,001, and the history never shows it. A stray tip with the largest number stops `write` for good, even after refusing the author and making them ordinary again. Likewise, if a repair gives up tips 71 to 100 and no phone has them, `write` returns 101 and the history stays at 70. That's NOTES.md's open question.
6. **A fork may never be found, and each phone then shows its version unflagged.** Two phones with 1,000 tips of 100 bytes that differ in the last didn't find it in 20 swaps of three parcels each way. Nor does a phone that follows an author and has tips 1 and 2, however often it meets one that has a different tip 1, has its switch on and doesn't follow them.
7. **The last commit can be undone with no error, and `write` then reuses its number.** Write two tips, wear both copies of the newest root, and reopen. The next `write` returns 2. NOTES.md says that the owner accepts the loss, but rule 15 has no such exception. A file with just one commit, here of 500 tips, also opens as empty if it's cut to 8 KB, as does any 8 KB file that isn't a store.
8. **A store that must be reopened still accepts a batch of repeats.** If author 1's refusal failed as it was committing, an `add` of their tip 1 succeeds with `repeated: 1`, and after reopening that tip is gone. Rule 2 allows it, but a choice that changes nothing is rejected there.

### What README.md calls proved
In a scratch copy, I made a refusal throw away every author's regrouped tips, and made every batch raise author 1's last number to 1,000. All 130 claims were still proved. README.md now says that the proofs are about the list of numbers and not the saved tips, and that not skipping numbers is only tested. Also, the claims that a disk error isn't taken for wear leave out the check of the root pages.

## 2027-01-07, a second review, at f986e6b
**Two bugs found,** the worst first.

### Bugs
1. **A power cut that leaves a root page unreadable locks the farmer out of every tip.**
   - *Input:* Wrap `SimulatedDisk` in a `Disk` on which the page that was last written, if it's unsynced at a power cut, gives `io_error` until it's written again. Storage that checks its own sectors may do that, though `SimulatedDisk` never does. Add 500 tips, call `drain_battery_after(3)` or `(4)`, `write` one more, restart and open.
   - *Right answer:* The store opens with the 500 tips, by rules 1 and 2. That disk keeps the contract in disk.stet, which says that a power cut "may do anything" to an unsynced page, and README.md asks no more of it.
   - *What it did:* `open` fails with `io_error` each time, so there's no store to repair. The last commit is whole, with both copies of its root, and the same bytes open with 500 tips once that page can be read. Any one of the four root pages does the same if it stops reading with no power cut, even one of the older root's. The first review's item 2 was about a page of tips, which doesn't stop opening.
2. **`write` fails with `full` when there's room for thousands of tips, and README.md's recipe then drops an author for nothing.**
   - *Input:* Add 20,000 tips of 100 bytes by each of authors 1 to 3, 100 at a time. Finish regrouping, and set `max_pages` to `page_count()`. Call `write(7, "Sprout the seed.")` until it fails. Then add author 7's next tip by the recipe under "getting a full phone working again".
   - *Right answer:* The tip is saved, and nobody is refused. README.md says that `regroup` is "optional, since adding keeps pace", and a refusal may drop the only copy of a tip.
   - *What it did:* The 192nd call failed with `full`, and the recipe refused author 1, which dropped their 20,000 tips. In a copy of that file, just reopening and calling `regroup` after each `full` let 25,341 more be written. It also happens with a limit that's set from the start and no earlier `regroup`. With 1,000 pages and 10,000 tips each, 98 could be written and reopening didn't help, but with `regroup` 20,933 more could.

### What else I tried
- 5,400 drawn runs of four phones, against a model of my own that builds each advertisement byte for byte. The phones ran today's version and those from before repairs, choices and `write`, and were upgraded along the way. They met cut handovers, old plans, late and repeated parcels, and numbers at the edges of each encoding. Power cuts came during opening too, and left unsynced pages zeroed, stale or misplaced and the file shorter. Wear swapped, blanked or rolled back whole pages. Every receipt, history and handover's order agreed, and the four phones always ended with the same tips.
- A new app with a `Disk` on a real file, reached through a link, and killed 300 times while it wrote. It lost no tip and reused no number.
- Today's files in those older versions and back again, a handover to itself, and a store's whole file as a tip.
- The bound on page reads for 220,000 histories that use `from` and `limit`, with sizes that pack badly. None was over it.
- Changing one argument. With a million tips, parcels of any size took at most 6 s, following 1,000 authors 5 s, and 2,000 writes with a journal of one page 4 s. Finding and spreading 200,000 forks took under 1 s. Filling 200,000 gaps took under 1 s in the usual parcels and 29 s in parcels of 500 bytes, which is the cost of gaps that README.md gives.

### For the owner to decide
README.md or NOTES.md names or allows each of these. I saw each one, and they add to the eight above.

1. **The rescue after a failed repair can hand over nothing.** README.md says to hand the tips to a neighbor then. With a worn journal and author 1's first page worn too, `repair` answers `must_reopen`, and `next_parcel` fails with `damaged` each time. So it never reaches 2,001 readable tips by authors 2 and 3, unless the neighbor thinks to refuse author 1.
2. **A new phone forks its farmer's log if their first handover is cut short.** The neighbor held the farmer's tips 1 to 1,000, and one parcel arrived. `write` returned 322, which is now a fork for good. The history has no gap to warn of it, and the package has no call that reads a neighbor's advertisement for the farmer's last number.
3. **One parcel that doesn't fit takes all of the phone's free space for good.** A 9 MB tip failed with `full`, and grew a file of 12 pages to the disk's whole 2,000. The store can reuse those pages, but no other app can, since the file never shrinks.
4. **Going back to an older version looks like wear.** A file that it can't read fails with "page 10 of the file is damaged". The file is unharmed, but an app might discard it on that answer.
5. **A backup that's restored under an open store is ruined by the next tip.** With the file put back to two tips earlier, `write` succeeded, and reopening failed with `damaged`. README.md says only to lock the file against a second store.
