// What the scripts that run large stores share.

import tiplog { Store }
import ../../disk { SimulatedDisk }

pub type Phone = Store<SimulatedDisk>

// Sends everything in one parcel.
pub fn hand_over(edit sender: Phone, edit receiver: Phone) {
  var plan = sender.plan_handover(receiver.advertisement())
  while sender.next_parcel(edit plan, max_bytes: 1 << 30) is some(parcel) {
    receiver.receive(parcel)
  }
}

// Cuts the power, and opens the store again.
pub fn recharged(take phone: Phone, seed: Int) -> Phone {
  var flat = phone.close()
  flat.restart(seed)
  Store.open(flat)
}
