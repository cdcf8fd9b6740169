# tiplog
A Stet package that keeps many authors' numbered logs in one file, for phones that swap entries when they meet. Entries may arrive in any order, the battery may die at any moment, and reading one author's history still takes few page reads.

Add it with `stet add DIR market/tiplog`, where DIR is this folder.

```stet
import market/tiplog { Entry, Store }
import market/tiplog/disk { SimulatedDisk }

fn main() {
  var mine = Store.open(SimulatedDisk.new()), yours = Store.open(SimulatedDisk.new())
  mine.add([Entry { author: 7, number: 2, body: "Hill the rows.".bytes }])
  yours.add([Entry { author: 7, number: 1, body: "Sprout the seed.".bytes }])

  // Only bytes pass between the phones: your advertisement, and then my parcels.
  var plan = mine.plan_handover(yours.advertisement())
  while mine.next_parcel(edit plan) is some(parcel) { yours.receive(parcel) }

  for tip in yours.history(7) {
    match tip.content {
      :single(body) => Console.print("{tip.number}. {body.utf8_lossy()}")
      :forked(bodies) => Console.print("{tip.number}. has {bodies.size} conflicting versions")
    }
  }
}
```

That's one handover. **When two phones meet, hand over in both directions, three times,** as the demo's `meet` does. The first swap moves every missing number, and the others find and spread forks. With just one swap at each meeting, a fork in a log that keeps growing may never be found.

`stet run demo/main.stet` tells a longer story, with a gap, a dead battery and a fork.

| Call | What it does |
|-|-|
| `Store.open(disk)` | Opens the store as of its last commit, or makes one on a blank disk. |
| `add(entries)` | Saves a batch, all or nothing. It's durable when the call returns. It fails with `Refused`, which names the lowest such author, if it has a refused author's entry. |
| `write(author, body)` | Saves a body as the author's next tip, and returns its number. Otherwise it's like an `add` of that one entry. |
| `history(author, from, limit)` | Returns the author's tips in order, up to the first gap. |
| `summary.authors()`, `summary.of(author)` | Lists the authors, and each one's `held` and `forked` ranges. `held.gaps()` is what's missing. |
| `choose(author, choice)` | Makes an author `:ordinary`, `:followed` or `:refused`. Refusing drops all of their tips. |
| `set_followed_only(is_on)` | Turns the switch that keeps ordinary authors from being sent. It drops nothing, and `add` ignores it. |
| `choices.followed()`, `choices.refused()`, `choices.of(author)`, `choices.is_followed_only` | Read those choices. `choices.wants(author)` says whether a neighbor's tips by that author are taken. |
| `advertisement()` | Returns the summary and the choices as bytes, about 20 for an author with no gaps, and 9 for a choice. |
| `plan_handover(advertisement)`, `next_parcel(edit plan)` | Choose what a neighbor wants and lacks, their followed authors first, and return it in parcels that each stand alone. Use a plan only with the store that made it. It skips what a repair or a refusal has dropped since. |
| `receive(parcel)` | Adds a parcel's wanted entries as one batch, and counts the others as `declined`. |
| `regroup()` | Does a step of regrouping early, and says whether there's more. It's optional, since adding keeps pace, and regroups sooner on a full disk. |
| `repair()` | Checks every page in use, gives up the tips that wear has made unreadable, and returns each author's ranges of numbers that lost one. |
| `disk()`, `close()` | Lend the disk, or give it back. |

An author is a u64, numbers start at 1, and a body is any bytes of any length. `SimulatedDisk` counts page reads, and can run out of battery or space, tear its unsynced pages, and fail once with `io_error`.

To use other storage, implement the four members of the `Disk` trait in disk.stet. The store can't check two things, and may lose tips with no error if either is broken:
- Only one store may be open on a file at a time, so lock the file. Nor may a backup be restored under an open store.
- A sync that succeeds has to cover the writes from before one that failed, even if the file has been reopened since. Linux's fsync doesn't promise that.

Some flash gives `io_error` for a page until it's written again. A root page that keeps doing that, while another can be read, counts as worn, so a power cut doesn't stop the store from opening. **Any other unreadable page goes on failing with `io_error`, even in a repair.** If your disk knows that a page is dead, have `read` fill the buffer with zeros and succeed. The store then sees a worn page, and a repair gives up its tips. So don't do that for an error that may pass.

## Recovering from a worn page
A call that needs a worn page fails with `damaged`. It saves none of its batch, and needs no reopening. Call `repair` then, or while the phone charges, and make the failed call again.

```stet
import market/tiplog { Entry, FileError, Store }
import market/tiplog/disk { SimulatedDisk }

fn main() {
  var store = Store.open(SimulatedDisk.new())
  store.add([Entry { author: 7, number: 1, body: "Sprout the seed.".bytes }])
  while store.regroup() {}
  store.disk().flip_bit(12, 200)  // The page with that tip wears.

  tips = store.history(7) catch FileError.damaged(_) {
    // Reopen only if you must, since the open store may have the last copy of a worn page.
    lost = store.repair() catch FileError.must_reopen {
      store = Store.open(store.close())
      store.repair()
    }

    for author, numbers in lost {
      for span in numbers.spans { Console.print("Lost {author}'s {span.first} to {span.last}.") }
    }

    store.history(7)
  }

  Console.print("{tips.size} tips are left.")
}
```

The store then shows and advertises what it would if it had never been given the lost tips, so the next meeting with a neighbor who has them brings them back. A worn page whose contents are still in memory is saved again, and costs no tip. If nothing is worn, nothing is written. Like any change, a repair is durable when it returns. A full phone keeps room to repair one page of tips. If more have worn, the repair may fail with `full`. Then reopen the store, refuse someone, which worn tips never stop, and repair again.

**An author mustn't reuse a number that was lost.** Other phones may still have the tip, and a new one under its number would be a fork for good. `write` sees to that. After a repair, `held.highest()` may be lower than the last number that the author used, so an app that numbers its own batches has to keep that count outside the store.

## Choosing authors, and getting a full phone working again
A phone wants its followed authors, and its ordinary ones unless *followed only* is on. Neighbors send it just those, the followed first. A choice is durable when it returns, and never spreads to another phone.

`write`, `add` and `receive` regroup if they need the room, so they fail with `full` only where that wouldn't have helped. Refusing an author who's held works however full the disk is, and their pages are then reused. So when one of those calls fails with `full`, reopen the store, refuse someone, and try again.

```stet
import market/tiplog { Entry, Store }
import market/tiplog/disk { DiskError, SimulatedDisk }

fn main() {
  var store = Store.open(SimulatedDisk.new())
  store.disk().max_pages = 25  // There's room for just three long tips.
  body = List.filled(9000, u8('x'))
  for author in u64(1)..=3 { store.add([Entry { author, number: 1, body }]) }

  tip = Entry { author: 7, number: 1, body }
  var least_wanted: List<u64> = [3, 2, 1]  // Ask the farmer. The last goes first.
  loop {
    _ = store.add([tip]) catch DiskError.full {
      store = Store.open(store.close())
      store.choose(least_wanted.pop() else fail DiskError.full, :refused)
      continue
    }

    break
  }

  Console.print("Refused {store.choices.refused()}, and holds {store.summary.authors()}.")
}
```

Then follow the authors who matter and call `set_followed_only(true)`, or the next neighbor may fill the phone again. Those choices can fail with `full`, so make them after the refusals. If the catalog has worn, any choice fails with `damaged` until a repair.

**Refusing yourself may drop the only copy of your tips.** Dropped tips stay gone, even if their author is made ordinary or followed again, until they're added or received again. As after a repair, `write` doesn't reuse their numbers, and your own batches mustn't.

**A phone with the version from before choices may reject an advertisement that has any,** as `Malformed`, and then sends nothing. A phone with no choices advertises the same bytes as that version, and files from it still open.

To make sure of a refusal or a small repair, the store keeps spare pages in its file. That's 6 to 9 in a small store, and 2% of the benchmark's. It's nearer a tenth if most authors have only a tip or two.

It also keeps room to regroup the tips that are waiting, since their pages come back only then. **So a large batch is accepted only with room for a second copy of it.** With tips of 100 bytes that's 2.3 times its size in all, and with empty tips or ones near half a page to a page, up to 3.5 times. Once it's regrouped, that room takes other tips.

## Writing a tip without numbering it
`write` gives a tip the number after its author's last, or 1 for a new author. The tip is durable under that number when the call returns.

```stet
import market/tiplog { Entry, Store }
import market/tiplog/disk { SimulatedDisk }

fn main() {
  var store = Store.open(SimulatedDisk.new())
  first = store.write(7, "Sprout the seed.")
  second = store.write(7, "Hill the rows.")

  // Tips 3 and 4 are on other phones, so that gap is left for them.
  store.add([Entry { author: 7, number: 5, body: "Watch for frost.".bytes }])
  third = store.write(7, "Dig in May.")
  Console.print("Wrote tips {first}, {second} and {third}.")
}
```

The last number is the highest that this store has ever held for the author, however it came, and even if a repair or a refusal has dropped it since. A tip that's written after a gap shows in the history once the gap is filled.

`write` ignores the followed-only switch, and fails as `add` does. It also fails with `OutOfNumbers`, which names the author, if their last number is the largest Int. That saves nothing, and needs no reopening. A call that fails uses up no number, unless its tip turns up when the store is reopened. So look for it then before you try again, since the same body written twice makes two tips.

**Two phones that write for the same author may still make a fork,** since each knows only the numbers that it has held. Both tips are then kept and flagged. So a new phone needs a whole handover of its farmer's earlier tips before they write. One that's cut short may leave no gap to warn of it.

## Limits
- A worn page that opening needs, in the catalog, the journal or the backlog, stops the store from opening. Only a repair that finishes while the store is still open can mend it. If that repair's writes fail, hand the tips to a neighbor before you close the store.
- A fork that neither phone knows of needs one handover that's long enough for that author's whole log. Meetings that are always shorter never find it.
- The room that's kept for regrouping is an estimate. Tips that are scattered among many full pages split them, and may need more. Then every add of a new tip may fail with `full`, until the disk has more room or enough authors are refused. A refused author's pages in the journal wait for that regrouping, unless it has nobody else's tips.
- Regrouping a tip beside a large one needs room for a second copy of the large one.
- A batch that doesn't fit may still grow the file, which never shrinks. The store reuses those pages.
- An older version kept no room for regrouping or for a repair. Opening its file adds that, as far as the disk has room. A file that had already filled its disk may stay stuck as it was, so that a refusal gives no room back, or even a small repair has to wait for refusals.
- A refusal needs a disk that can always overwrite a page that's already in the file. It may also fail with `full` in a file that the version from before choices had already filled. So may one in a file that the version from before `write` had filled, if many authors in its journal have numbers of 2^35 or more.
- A repair has to save the gaps that it makes, the highest number of each author who lost it, and a new copy of the tips that it keeps from worn pages. On a full disk that may not fit if several pages have worn, or if it keeps a tip that's longer than a page. It then fails with `full` until the disk has more room, or enough authors are refused.
- The version from before `write` kept no record of the numbers that its repairs and refusals dropped, so `write` may reuse one. If an app kept its own count then, and that's above `held.highest()`, it should `add` the next tip under its own number.
- If both copies of the newest root wear between two openings, the last commit may be undone with no error, and `write` may then reuse a number.
- An older version may call a newer file `damaged`, though it's unharmed, so don't discard it on that answer.
- A file of up to 8 KB that isn't a store counts as blank, and opening overwrites it. A longer one is refused.

## How it works
A batch is appended to a journal, which is also kept in memory. A full journal, or any journal on a full disk, is merged a step at a time into pages that are sorted by author and number. Each step saves a catalog of those pages and of the ranges held. Pages in use are never overwritten, and a change takes effect when a new root page is synced. A repair reads every page in use, drops the worn ones, and counts the summary afresh. A refusal frees the author's pages, repacks the few at each end of their run, and saves a catalog that has the choice, which hides their entries in the journal. When either drops an author's highest number, the same catalog records it for `write`. It isn't advertised. The top of storage/pager.stet describes the file, and storage/spare.stet its spare pages.

Whatever order its tips arrived in, a history takes at most **2 page reads, plus 1 for each 1,000 bytes** that it returns, counting 4 more bytes for each body. That's about four times the pages that they would fill. If the store has no forks and no tip over 100 bytes, it's 1 for each 1,900 bytes. Pages are emptiest when tips come a few at a time, since a full page splits in half, or when their sizes pack badly, since a tip that fits in a page is never split between two.

bench/main.stet times it. With a million 100-byte tips by 1,000 authors, arriving in random order 100 at a time:

| | Time, on the simulated disk | Pages of 4 KB |
|-|-|-|
| Adding them all | 3 s | 520,000 written, in a file of 33,000 |
| Reopening | 8 ms | 1,600 read |
| One history of 1,000 tips | 0.16 ms | 29 read, where its bodies alone fill 25 |
| Handing them all to a blank phone | 0.5 s | 70,000 written |

Each batch also takes time in proportion to the gaps in the logs that it adds to, and to the versions of any forked number in it. If that same million are all by one author, there are 250,000 gaps at the worst, and adding takes 8 s.

## What's proved
Most of these rules are about the *summary*, which is the open store's list of the numbers that it holds and has flagged as forks. They're proved for a store on the simulated disk. Three things are left out of them all:
- **That the tips themselves are safe is only tested.** That means that the right bodies stay under their numbers through every change, and that reopening finds the same tips, choices and last numbers, also after a power cut.
- That a call succeeds on a sound disk is only tested. The rules say what's true when it returns or fails.
- Only the last rule says that there's no panic.

**Reading**
- A history has consecutive numbers, never goes past a gap in the summary, and ends only at the first gap or at your limit.
- A set of ranges has exactly the numbers that were added to it, in the fewest ranges, and its gaps and differences are exact.
- `history` and `next_parcel` write nothing, and never make a store need reopening. They and `regroup` leave the summary as it was. A read that fails leaves nothing wrong in the cache.

**Saving tips**
- A successful `add` or `receive` adds just the numbers of its entries to the summary, and removes none. For a parcel, those are the entries by wanted authors. A receipt's counts are only tested.
- Counting a new entry flags its number exactly when that number was already held or comes twice. Telling a new version from a repeat is only tested.
- An `add` with a refused author's entry fails with `Refused`, and changes nothing. Which author it names is only tested.
- A successful `write` returns one more than the author's last number, and so more than any that's held for them. That becomes their last number. The summary gains just that number, and no fork.
- `write` fails with the matching error, and changes nothing, if the author is refused, the store must be reopened or no number is left.
- No call on an open store lowers an author's last number, even a repair or a refusal, and a failed `write` uses up none. That no call raises it too far, which would make `write` skip numbers, is only tested.
- An `add`, a `write` or a `receive` that fails leaves the summary as it was.

**Choices and repairs**
- A successful choice takes effect, and changes no other choice. Saving tips, regrouping and repairing change none.
- Refusing an author takes them out of the summary, and leaves everyone else's numbers in it. No other kind of choice changes the summary, and nor does one that fails. That dropped tips stay gone, and that a refusal has room, are only tested.
- A repair that fails leaves the summary as it was. That a repair finds all wear, keeps just the readable tips and passes on every disk error but a dead root page's is only tested. It's proved only that checking a page of tips or of the catalog never takes a disk error for wear.
- A repair's report comes from comparing two summaries. That finds every number that's gone or is no longer a fork, and any other number that it reports was a fork. That it's given the right summaries, and which other forks it reports, are only tested.

**Disk failures**
- A commit syncs its pages before it writes the root page that makes them count. The summary gains a tip, or loses one to a repair, only after a commit has finished.
- Every write has been synced by the time that a tip enters the summary, or that a choice or a repair succeeds.
- A store must be reopened if a commit fails, or if any change fails once it has begun to write. Until then it writes nothing more, and rejects every `write`, choice and repair. That it can still be read is only tested. So is the need to reopen after a call that ran out of room, tried again and then failed before its commit.
- An `add`, a `write`, a `receive` or a `regroup` that fails with `damaged` never forces a reopening.
- A choice or a repair does all its reading before it writes, so a failed read doesn't force a reopening. A choice makes at most one commit.

**Handovers**

Working out digests, making and reading advertisements and parcels, and sending all that a plan lists are only tested.
- A plan covers only the authors whom the neighbor wants. It has every number that we hold and they lack, and every fork that we've flagged and they haven't. If our lists for an author differ only in their digests, it has that author's whole log. It has nothing else, and no number twice.
- Whole logs come last in a plan. Within each part, followed authors come first, then the order is by id, and each author's lowest numbers come first.
- A `next_parcel` that fails leaves the plan as it was.
- No bytes can make the decoding of an advertisement or a parcel panic.

## What's checked as it runs
- Each page is compared with its checksum every time that it's read from the disk.
- Opening refuses a file in which two parts use the same page.
- If the summary lists a number that can't be found, the store panics, and doesn't skip it.

## What's only tested
- A new app can add the package with no warning that it isn't proved, prove its packages, and run the examples above. An app that brings its own disk can add it as cleanly, and save and read a tip.
- Recovery: each disk operation of a workload with forks and regrouping meets a power cut, and an `io_error` that does none, half or all of its work. The reopened store has to show, advertise and hand over just what a plain list does, and so does one that stays open after the error.
- On a disk whose unsynced pages may be unreadable after a power cut, the store always opens with its last commit, whichever change or opening was cut short. One error in reading the roots loses nothing.
- A history, an add or a parcel whose read failed gives the right answer when it's tried again.
- One worn page is reported or does no harm, and never changes what's shown, even in a file that has been through a power cut. That doesn't hold if both copies of the newest root wear between two openings (NOTES.md).
- After a repair of any worn pages, at any stage of regrouping, the store shows, advertises and hands over just the tips that had a good copy, also after a power cut. It reports each number that lost a tip, and once it's refilled it advertises what it did before. An earlier plan goes on.
- With worn runs and a worn root, each disk operation of a repair meets a power cut or an `io_error`, and a repair after reopening keeps the same tips.
- A store of 300,000 tips, with a third of its pages worn, takes at most five times as long to repair as to build.
- The largest authors and numbers, and a body of 2 MB, survive regrouping, reopening and a handover.
- A phone that makes choices among adds, written tips, parcels, regrouping, repairs and power cuts agrees with a plain list. Each disk operation of a refusal meets a power cut or an `io_error`, and reopening finds all of the author's tips or none.
- A `write`, an `add` or a `receive` that fails with `full` still does after regrouping by hand, for drawn batches on small disks.
- On a disk with no room beyond its file, every author can be refused in turn, after drawn changes of every kind, and 1,500 can be when their choices fill pages. The freed pages take new tips, even those of a large batch that's shared with other authors.
- On a full disk, any one page of short tips can be repaired with nobody refused. With any more worn, authors can be refused in any order until the repair fits, and the others keep their unworn tips.
- In a store of 300,000 tips, a refusal takes less time than building it did.
- Written tips are advertised and handed over in the same bytes as a batch. Each disk operation of a `write` meets a power cut or an `io_error`, and after reopening its number is used only if its tip is there.
- A tip that's written after a repair or a refusal gets the number that it would have without them, wherever they were cut short, and makes no fork when a neighbor brings the dropped tips back.
- Files that the versions from before choices, before `write` and before room was kept for regrouping saved open, and advertise the same bytes.
- Handovers that are cut short resume, and two phones agree after three swaps, forks included.
- The bound on page reads, for five orders of arrival and for sizes that pack badly, and after a repair or refusals and refilling. The rule that it follows from, at the top of storage/runs.stet, is tested on generated arrivals.
- A batch of 300,000 tips that makes or fills gaps, forks or has many authors takes at most 15 times as long as one in order, from adding it through reopening, a handover and regrouping.
- The file's size and the size of a regrouping step stay within bounds, for 100-byte tips in random order.
