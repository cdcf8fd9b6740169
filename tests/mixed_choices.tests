// Choices among everything else that happens to a phone, against a plain list of tips and choices.

import random
import tiplog { Choice, Entry, Refused }
import ../disk { Progress }
import ./faults { Fault, after_each_failure }
import ./helpers {
  Body, Model, Phone, Sample, after_power_cut, agrees, entries_of, new_phone, parcels, reopened,
  summary_of, wear_pages,
}
import ./layout { layout_of }

const authors = 3

data Farmer {
  held: Model = Model {},
  choices: [Choice; authors] = [:ordinary; authors],
  is_followed_only: Bool = false,
  ever_held: Model = Model {},
}

fn Farmer.add(edit self, batch: [Entry]) {
  @held.add(batch)
  @ever_held.add(batch)
}

fn Farmer.wants(self, author: u64) -> Bool {
  choice = @choices[Int(author)]
  choice == :followed or (choice == :ordinary and not @is_followed_only)
}

fn Farmer.choose(edit self, author: u64, choice: Choice) {
  @choices[Int(author)] = choice
  if choice == :refused { @held = @held.without(author) }
}

fn Farmer.is_like(self, edit phone: Phone) -> Bool {
  List.filled_by(authors, author => phone.choices.of(u64(author))) == @choices[..]
    and phone.choices.is_followed_only == @is_followed_only
    and phone.summary == summary_of(@held)
    and agrees(edit phone, @held)
}

fn random_batch(edit rng: random.Rng) -> List<Entry> {
  entries_of(List.filled_by(rng.below(rng.below(30) + 1) + 1, _ => Sample {
    author: u8(rng.below(authors)),
    number: rng.below(8) + 1,
    body: Body.all[rng.below(5)],
  }))
}

fn add_own(edit phone: Phone, edit farmer: Farmer, batch: [Entry]) {
  refused = batch.map(each => each.author).filter(author => farmer.choices[Int(author)] == :refused)
  if refused.min() is some(lowest) {
    expect (phone.add(batch).added < 0) catch Refused(error) { error.author == lowest }
  } else {
    phone.add(batch)
    farmer.add(batch)
  }
}

fn write_own(edit phone: Phone, edit farmer: Farmer, author: u64, body: [u8]) {
  if farmer.choices[Int(author)] == :refused {
    expect (phone.write(author, body) < 0) catch Refused(error) { error.author == author }
    return
  }

  used = farmer.ever_held.entries.filter(each => each.author == author).map(each => each.number)
  number = if used.max() is some(last) { last + 1 } else { 1 }
  expect phone.write(author, body) == number
  farmer.add([Entry { author, number, body }])
}

// The parcels are made for a blank phone, so they ignore this one's choices.
fn receive(edit phone: Phone, edit farmer: Farmer, batch: [Entry]) {
  var sender = new_phone(), offered = Model {}
  sender.add(batch)
  offered.add(batch)
  wanted = offered.entries.filter(each => farmer.wants(each.author))
  declined = parcels(edit sender, new_phone()).sum(parcel => phone.receive(parcel).declined)
  expect declined == offered.entries.size - wanted.size
  farmer.add(wanted)
}

// Everything but the runs is saved again from memory, so this wear costs no tip.
fn wear_and_repair(edit phone: Phone) {
  layout = layout_of(phone.disk())
  wear_pages(edit phone, layout.catalog + layout.journal.pages + layout.backlog.pages)
  expect phone.repair().is_empty()
}

fn take_step(edit phone: Phone, edit farmer: Farmer, edit rng: random.Rng) {
  match rng.below(14) {
    0 | 1 => add_own(edit phone, edit farmer, random_batch(edit rng))
    2 | 3 | 4 => receive(edit phone, edit farmer, random_batch(edit rng))
    5 => _ = phone.regroup()
    6 => phone = after_power_cut(phone, rng.below(100))
    7 => wear_and_repair(edit phone)
    8 => {
      farmer.is_followed_only = rng.chance(0.3)
      phone.set_followed_only(farmer.is_followed_only)
    }
    9 | 10 => {
      body = List.filled(Body.all[rng.below(5)].size, u8('w'))
      write_own(edit phone, edit farmer, u64(rng.below(authors)), body)
    }
    else => {
      author = u64(rng.below(authors))
      choice = Choice.all[rng.below(3)]
      phone.choose(author, choice)
      farmer.choose(author, choice)
    }
  }
}

test "a phone that makes choices agrees with a plain list" (seed: u16) {
  set_time_limit(120s)
  var rng = random.new(seed), phone = new_phone(), farmer = Farmer {}
  for _ in 0..47 {
    take_step(edit phone, edit farmer, edit rng)
    var restarted = after_power_cut(phone)
    expect farmer.is_like(edit phone) and restarted.advertisement() == phone.advertisement()
  }
}

test "a refusal drops all or none, wherever it fails" (seed: u16) {
  set_time_limit(120s)
  var rng = random.new(seed), sound = new_phone(), before = Farmer {}
  for _ in 0..rng.below(18) { take_step(edit sound, edit before, edit rng) }
  author = u64(rng.below(authors))
  var after = copy before
  after.choose(author, :refused)

  fault: Fault = if rng.chance(0.5) { :dead_battery } else { :glitch(Progress.all[rng.below(3)]) }
  var failures = after_each_failure(sound, fault, (edit phone) => phone.choose(author, :refused))
  for edit failed in failures {
    if fault != :dead_battery { expect before.is_like(edit failed) }
    var revived = if fault == :dead_battery or rng.chance(0.5) {
      after_power_cut(failed, rng.below(100))
    } else {
      reopened(failed)
    }

    is_refused = revived.choices.of(author) == :refused
    expect (if is_refused { after } else { before }).is_like(edit revived)
  }
}
