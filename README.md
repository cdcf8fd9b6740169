# tiplog
tiplog is a Stet package for phones that carry many authors' numbered tips, and swap them when they meet. It keeps the tips in one file. They may arrive in any order, the battery may die at any moment, and reading one author's history still takes few page reads.

Add it with `stet add DIR market/tiplog`, where DIR is this folder.

## Saving tips and swapping them
In this example, two farmers write tips on their own phones, and then swap them.

```stet
import market/tiplog { Store }
import market/tiplog/disk { SimulatedDisk }

type Phone = Store<SimulatedDisk>

// Only bytes pass between the phones: the receiver's advertisement, and then the sender's parcels.
fn hand_over(edit sender: Phone, edit receiver: Phone) {
  var plan = sender.plan_handover(receiver.advertisement())
  while sender.next_parcel(edit plan) is some(parcel) { receiver.receive(parcel) }
}

fn main() {
  var mine = Store.open(SimulatedDisk.new()), yours = Store.open(SimulatedDisk.new())
  mine.write(7, "Sprout the seed.")
  mine.write(7, "Hill the rows.")
  yours.write(8, "Watch for frost.")

  for _ in 0..3 {
    hand_over(edit mine, edit yours)
    hand_over(edit yours, edit mine)
  }

  for author in yours.summary.authors() {
    for tip in yours.history(author) {
      match tip.content {
        :single(body) => Console.print("{author}'s tip {tip.number}: {body.utf8_lossy()}")
        :forked(bodies) => Console.print("{author}'s tip {tip.number} has {bodies.size} versions.")
      }
    }
  }
}
```

It prints this:

```
7's tip 1: Sprout the seed.
7's tip 2: Hill the rows.
8's tip 1: Watch for frost.
```

An author is a u64, numbers start at 1, and a body is any bytes of any length. Two different tips with the same author and number are a *fork*. A history shows all of a fork's versions, and goes on after it.

**When two phones meet, hand over in both directions, three times.** The first swap moves every missing number, and the others find and spread forks. With just one swap at each meeting, a fork in a log that keeps growing may never be found. `stet run demo/main.stet` tells a longer story, with a gap, a dead battery and a fork.

| Call | What it does |
|-|-|
| `Store.open(disk)` | Opens the store as of its last change, or makes one on a blank disk. |
| `write(author, body)` | Saves a body as the author's next tip, and returns its number. |
| `add(entries)` | Saves a batch of tips that already have numbers, in any order. |
| `history(author, from, limit)` | Returns the author's tips in order, up to the first gap. |
| `summary.authors()`, `summary.of(author)` | List the authors, and each one's `held` and `forked` numbers. `held.gaps()` returns what's missing. |
| `advertisement()` | Returns the summary and the choices as bytes. An author with no gaps takes about 20, and a choice 9. |
| `plan_handover(advertisement)`, `next_parcel(edit plan)` | Return what a neighbor wants and lacks, in parcels that each stand alone. Use a plan only with the store that made it. It skips any tips that have been dropped since. |
| `receive(parcel)` | Saves a parcel's wanted tips as one batch, and counts the others as `declined`. |
| `choose(author, choice)`, `set_followed_only(is_on)` | Say whose tips the phone wants. |
| `choices` | Has `followed()`, `refused()`, `of(author)`, `wants(author)` and `is_followed_only`, which read those choices. |
| `regroup()` | Does a step of sorting recent tips by author, and says whether there's more. It's optional, since saving tips does as much of that as it needs. |
| `repair()` | Checks every page in use, gives up the tips that can't be read, and returns each author's numbers that lost one. |
| `disk()`, `close()` | Lend the disk, or give it back. |

Every change is all or nothing, and is durable when its call returns. If one fails as it writes to the disk, or runs out of room, the store can still be read, but further changes fail with `must_reopen` until you call `Store.open(store.close())`. The failed change may turn out to have been saved, so look for a tip before you `write` it again, or you may get it twice.

## How tips are numbered
`write` gives a tip the number after its author's last, or 1 for a new author. The last number is the highest that this store has ever held for the author, even if a repair or a refusal has dropped it since, and it isn't advertised. A tip that's written after a gap shows in the history once the gap is filled.

```stet
import market/tiplog { Entry, Store }
import market/tiplog/disk { SimulatedDisk }

fn main() {
  var store = Store.open(SimulatedDisk.new())
  first = store.write(7, "Sprout the seed.")
  second = store.write(7, "Hill the rows.")

  // Tips 3 and 4 are on other phones, so that gap is left for them.
  store.add([Entry { author: 7, number: 5, body: "Watch for frost.".bytes }])
  third = store.write(7, "Dig in May.")
  Console.print("Wrote tips {first}, {second} and {third}.")
}
```

A `write` that fails uses up no number, unless its tip turns up. If the last number is the largest Int, it fails with `OutOfNumbers`, which needs no reopening.

**An author mustn't reuse a number,** since other phones may still have the old tip, and the new one would be a fork for good. `held.highest()` can go down after a repair or a refusal, so an app that numbers its own batches has to keep its count outside the store.

**Two phones that write for the same author may still make a fork,** since each knows only the numbers that it has held. So a new phone needs a whole handover of its farmer's earlier tips before they write. One that's cut short may leave no gap to warn of it.

## Choosing authors
Each author is `:ordinary`, `:followed` or `:refused`. A phone wants its followed authors, and its ordinary ones unless *followed only* is on. Neighbors send it just those, the followed first. A choice never spreads to another phone.

The followed-only switch drops nothing, and `write` and `add` ignore it. Refusing an author drops all of their tips, so **refusing yourself may drop the only copy of yours.** They stay gone until they're added or received again, even if the refusal ends. While it lasts, a `write` or an `add` with that author's tip saves nothing, and fails with `Refused`, which names the lowest such author.

## Getting a full phone working again
`write`, `add` and `receive` fail with `full` only where regrouping wouldn't have made room. Refusing an author who's held works however full the disk is, and their pages are then reused. So reopen the store, refuse someone, and try again.

```stet
import market/tiplog { Entry, Store }
import market/tiplog/disk { DiskError, SimulatedDisk }

fn main() {
  var store = Store.open(SimulatedDisk.new())
  store.disk().max_pages = 25  // There's room for just three long tips.
  body = List.filled(9000, u8('x'))
  for author in u64(1)..=3 { store.add([Entry { author, number: 1, body }]) }

  tip = Entry { author: 7, number: 1, body }
  var least_wanted: List<u64> = [3, 2, 1]  // Ask the farmer. The last goes first.
  loop {
    _ = store.add([tip]) catch DiskError.full {
      store = Store.open(store.close())
      store.choose(least_wanted.pop() else fail DiskError.full, :refused)
      continue
    }

    break
  }

  Console.print("Refused {store.choices.refused()}, and holds {store.summary.authors()}.")
}
```

Then follow the authors who matter and call `set_followed_only(true)`, or the next neighbor may fill the phone again. Those choices can fail with `full`, so make them after the refusals.

## Recovering from a worn page
A call that needs a worn page fails with `damaged`. It saves none of its batch, and needs no reopening. A choice fails in that way only if the catalog has worn. Call `repair` then, or while the phone charges, and make the failed call again.

```stet
import market/tiplog { Entry, FileError, Store }
import market/tiplog/disk { SimulatedDisk }

fn main() {
  var store = Store.open(SimulatedDisk.new())
  store.add([Entry { author: 7, number: 1, body: "Sprout the seed.".bytes }])
  while store.regroup() {}
  store.disk().flip_bit(12, 200)  // The page with that tip wears.

  tips = store.history(7) catch FileError.damaged(_) {
    // Reopen only if you must, since the open store may have the last copy of a worn page.
    lost = store.repair() catch FileError.must_reopen {
      store = Store.open(store.close())
      store.repair()
    }

    for author, numbers in lost {
      for span in numbers.spans { Console.print("Lost {author}'s {span.first} to {span.last}.") }
    }

    store.history(7)
  }

  Console.print("{tips.size} tips are left.")
}
```

The store then shows and advertises what it would if it had never been given the lost tips, so a neighbor who has them brings them back. A worn page whose contents are still in memory is saved again, and costs no tip. If nothing is worn, nothing is written.

A full phone keeps room to repair one page of tips, and a larger repair may fail with `full`. **The store then has to be reopened, and that fails if its catalog, journal or backlog has worn.** So after any repair whose writes have failed, first hand the tips to a neighbor while the store is still open. Then reopen it, refuse someone, which worn pages of regrouped tips never stop, and repair again.

## Using your own disk
`SimulatedDisk` counts page reads, and can run out of battery or space, tear its unsynced pages, and fail once with `io_error`. To use other storage, implement the four members of the `Disk` trait in disk.stet. The store can't check two things, and may lose tips with no error if either is broken:
- Only one store may be open on a file at a time, so lock the file. Nor may a backup be restored under an open store.
- A sync that succeeds has to cover the writes from before one that failed, even if the file has been reopened since. Linux's fsync doesn't promise that.

Some flash gives `io_error` for a page until it's written again. The store takes such a root page for a worn one, but **any other goes on failing with `io_error`, even in a repair.** If your disk knows that a page is dead, have `read` fill the buffer with zeros and succeed. A repair then gives up that page's tips, so don't do that for an error that may pass.

## How it works
A batch is appended to a *journal*, which is also kept in memory. A full journal becomes the *backlog*, which is *regrouped* a step at a time into pages that are sorted by author and number. A *catalog* lists those pages, the numbers that are held and the choices. Pages in use are never overwritten, and a change takes effect when a new *root* page is synced. The top of storage/pager.stet describes the file, and NOTES.md has the finer rules.

Whatever order its tips arrived in, a history takes at most **2 page reads, plus 1 for each 1,000 bytes** that it returns, counting 4 more bytes for each body. If the store has no forks and no tip over 100 bytes, it's 1 for each 1,900 bytes.

bench/main.stet times a million 100-byte tips by 1,000 authors, which arrive in random order, 100 at a time:

| | Time, on the simulated disk | Pages of 4 KB |
|-|-|-|
| Adding them all | 3 s | 520,000 written, in a file of 33,000 |
| Reopening | 8 ms | 1,600 read |
| One history of 1,000 tips | 0.16 ms | 29 read, where its bodies alone fill 25 |
| Handing them all to a blank phone | 0.5 s | 70,000 written |

Each batch also takes time in proportion to the gaps in the logs that it adds to, and to the versions of any forked number in it. If that same million are all by one author, adding takes 8 s.

## Limits
**Room**
- The file never shrinks, and a batch that doesn't fit may still grow it. The store reuses those pages.
- The file has spare pages for refusals and a small repair. That's 6 to 9 in a small store, 2% of the benchmark's, and nearer a tenth if most authors have only a tip or two.
- A large batch is accepted only with room to regroup it into a second copy. With tips of 100 bytes that's 2.3 times its size in all, and with empty tips or ones near half a page to a page, up to 3.5 times. Once it's regrouped, that room takes other tips.
- The room for regrouping is an estimate, and tips that are scattered among many full pages may need more. Then every new tip may fail with `full` until the disk has more room or enough authors are refused. With 10,000 pages filled in random order, 70 to 86 of 1,000 authors had to be refused before one tip fitted. A refused author's pages in the journal wait for that regrouping, unless it has nobody else's tips.
- Regrouping a tip beside a large one needs room for a second copy of the large one.
- A repair has to save the gaps that it makes, the last numbers that it drops and the tips that it keeps from worn pages. On a full disk that may not fit if several pages have worn, or if it keeps a tip that's longer than a page.
- A refusal needs a disk that can always overwrite a page that's already in the file.

**Wear and forks**
- A worn page in the catalog, the journal or the backlog stops the store from opening. Only a repair that finishes while the store is still open can mend it.
- If both copies of the newest root wear between two openings, and no repair saves them again, the last change may be undone with no error, and `write` may then reuse a number.
- A file of up to 8 KB that isn't a store, or can't be read, counts as blank, and opening overwrites it. A longer one is refused.
- A fork that neither phone knows of needs one handover that's long enough for that author's whole log. Meetings that are always shorter never find it.

**Older versions**
- Their files still open, but an older version may call a newer file `damaged`, though it's unharmed. Don't discard it on that answer.
- The version from before choices may reject an advertisement that has any, as `Malformed`, and then sends nothing. A phone with no choices advertises the same bytes as that version.
- Opening an older file adds the room that it lacks, as far as the disk allows. One that had already filled its disk may stay stuck, so that a refusal gives no room back, or even a small repair has to wait for refusals. The refusal itself may fail with `full` if that file is from before choices, or if it's from before `write` and many authors in its journal have numbers of 2^35 or more.
- The version from before `write` kept no record of the numbers that it dropped, so `write` may reuse one. If an app kept its own count then, and that's above `held.highest()`, it should `add` the next tip under its own number.

## What's proved
The proofs are for a store on the simulated disk. Most are about its *summary*, which is the open store's list of the numbers that it holds and has flagged as forks. **That the tips themselves are safe is only tested,** and so is that a call succeeds on a sound disk. Only the last rule here says that there's no panic.

- A history has consecutive numbers, and ends just at the summary's first gap or at your limit. `history` and `next_parcel` write nothing, and neither they nor `regroup` change the summary.
- A successful `add` adds just its entries' numbers to the summary, and `receive` just those by wanted authors. A new entry is flagged exactly when its number was already held or comes twice. Telling a new entry from a repeat is only tested.
- A successful `write` returns one more than the author's last number, and the summary gains just that number and no fork. No call on an open store lowers a last number. That none raises it too far is only tested.
- An `add` or a `write` for a refused author fails with `Refused`, and changes nothing. Any change that fails leaves the summary as it was.
- A successful choice takes effect and changes no other. Saving tips, regrouping and repairing change none. A refusal takes its author out of the summary, and leaves everyone else in it.
- A repair's report comes from comparing two summaries. That finds every number that's gone or is no longer a fork, and any other that it reports was a fork. That a repair finds all wear, keeps just the readable tips and compares the right summaries is only tested.
- A change syncs its pages before it writes its root. Every write has been synced by the time that a tip enters the summary, or that a choice or a repair succeeds.
- A change that fails once it has begun to write forces a reopening, and until then the store writes nothing more. For a call that ran out of room and tried again, that's proved if it fails in its commit, or is a `regroup` that ends with `full`. The other cases, such as a batch that ends with `full`, are only tested.
- Saving tips or regrouping never forces a reopening by meeting a worn page. A choice or a repair does all its reading before it writes, so no failed read does.
- A plan has just what a neighbor wants of these: the numbers that they lack, the forks that they haven't flagged, and each whole log that differs from theirs only in its digest. It has no number twice. Whole logs come last. Within each part, followed authors come first, then the order is by id and number. A `next_parcel` that fails leaves the plan as it was. Working out digests, making and reading messages, and sending all that a plan lists are only tested.
- No bytes can make the decoding of an advertisement or a parcel panic.

`stet prove --list-claims` lists these and some smaller rules. Three more things are checked as the store runs. Each page is compared with its checksum whenever it's read, opening refuses a file in which two parts use the same page, and the store panics if it can't find a number that its summary lists.

## What's only tested
The tests compare a store with a plain list of tips and choices. They cover these things:
- The right bodies stay under their numbers through every kind of change, and reopening finds the same tips, choices and last numbers. Each disk operation of sample changes meets a power cut or an `io_error`, and some power cuts leave pages unreadable.
- One worn page is reported or does no harm. A repair of any worn pages keeps just the tips that had a good copy, and a neighbor can bring the rest back.
- On a full disk, a call says `full` only where regrouping wouldn't have helped, every author can be refused in turn, and the freed pages take new tips. One page of short tips can be repaired with nobody refused.
- Handovers that are cut short resume, and two phones agree after three swaps, forks included.
- Histories keep to the bound on page reads, for several orders of arrival and for sizes that pack badly, and also after repairs and refusals.
- The largest authors and numbers work, and so does a body of 2 MB. Stores of 300,000 tips in awkward shapes take batches, repairs and refusals within limits on time.
- Files from three older versions open, and advertise the same bytes.
- A new app can add the package with no warning that it isn't proved, run the examples above, and bring its own disk.
