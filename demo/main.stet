// Three farmers swap tips at market. One handover is cut short by a dead battery, and one farmer
// turns out to have written two different tips under the same number.

import tiplog { Entry, Store }
import ../disk { SimulatedDisk }

type Phone = Store<SimulatedDisk>

const rosa: u64 = 1

const rosas_tips: List<Text> = [
  "Keep seed potatoes in dim light, for short, strong sprouts.",
  "Hill the rows when the plants are a hand high.",
  "Layer muña leaves in the store to keep the moths away.",
  "Rest the field, or sow tarwi, before potatoes go back in.",
]

// Everything that passes between two phones is bytes, so any radio or cable will do.
fn hand_over(edit sender: Phone, edit receiver: Phone) {
  var plan = sender.plan_handover(receiver.advertisement())

  // These parcels are tiny so that there are several. Normally, leave out max_bytes.
  while sender.next_parcel(edit plan, max_bytes: 100) is some(parcel) { receiver.receive(parcel) }
}

// One swap moves every missing number. Forks may take two more, and a swap with nothing to move
// costs only the advertisements.
fn meet(edit one: Phone, edit other: Phone) {
  for _ in 0..3 {
    hand_over(edit one, edit other)
    hand_over(edit other, edit one)
  }
}

fn show(title: Str, edit phone: Phone) {
  Console.print(title)
  for tip in phone.history(rosa) {
    match tip.content {
      :single(body) => Console.print("  {tip.number}. {body.utf8_lossy()}")
      :forked(bodies) => for body in bodies {
        Console.print("  {tip.number}. (in conflict) {body.utf8_lossy()}")
      }
    }
  }

  for gap in phone.summary.of(rosa).held.gaps().spans {
    Console.print("  Waiting for {gap.first} to {gap.last}, before showing the rest.")
  }
}

fn main() {
  var rosas = Store.open(SimulatedDisk.new())
  for at, text in rosas_tips {
    rosas.add([Entry { author: rosa, number: at + 1, body: text.bytes }])
  }

  var mateos = Store.open(SimulatedDisk.new())
  mateos.add([Entry { author: rosa, number: 4, body: rosas_tips[3].bytes }])
  show("Mateo has only heard Rosa's fourth tip.", edit mateos)

  mateos.disk().drain_battery_after(7)
  hand_over(edit rosas, edit mateos) catch e { Console.print("He meets her, but {e}.") }
  var flat = mateos.close()
  flat.restart(seed: 1)
  mateos = Store.open(flat)
  show("Once he has recharged, he has what arrived in time.", edit mateos)

  meet(edit rosas, edit mateos)
  show("The next week, he gets the rest.", edit mateos)

  var killas = Store.open(SimulatedDisk.new())
  killas.add([Entry { author: rosa, number: 2, body: "Hill the rows twice in a wet year.".bytes }])
  meet(edit killas, edit mateos)
  show("Killa has another second tip, from Rosa's old phone. Mateo keeps both.", edit mateos)
}
