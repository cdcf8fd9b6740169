// Fails each disk operation of a call in turn.

import tiplog { Entry, FileError, OutOfNumbers, Refused }
import ../disk { DiskError, Progress }
import ./helpers { Phone, after_power_cut, reopened }

// A dead battery fails every later operation too. A glitch is one io_error.
pub type Fault = dead_battery | glitch(Progress)

pub const faults: List<Fault> = [
  :dead_battery,
  :glitch(:nothing),
  :glitch(:half),
  :glitch(:everything),
]

// Lets so many disk operations work. The next one meets the fault.
fn fail_after(edit phone: Phone, operations: Size, fault: Fault) {
  match fault {
    :dead_battery => phone.disk().drain_battery_after(operations)
    :glitch(progress) => phone.disk().glitch_after(operations, progress)
  }
}

// Returns the phone that's left when each operation of some work meets the fault. Its position in
// the list is how many operations worked before that.
pub fn after_each_failure(
  phone: Phone,
  fault: Fault,
  work: fn(edit Phone) fails Refused | OutOfNumbers | DiskError | FileError,
) -> List<Phone> {
  var failures = List<Phone>()
  loop {
    var failing = copy phone
    fail_after(edit failing, failures.size, fault)
    work(edit failing) catch DiskError(error) {
      expect error == if fault == :dead_battery { :no_power } else { :io_error }
      failures.push(failing)
      continue
    }

    return failures
  }
}

pub fn after_each_failed_add(phone: Phone, fault: Fault, batch: [Entry]) -> List<Phone> {
  after_each_failure(phone, fault, (edit failing) => { failing.add(batch) })
}

pub fn after_each_failed_repair(phone: Phone, fault: Fault) -> List<Phone> {
  after_each_failure(phone, fault, (edit failing) => { _ = failing.repair() })
}

// Opens a phone again after a fault. A dead battery has cut the power, and a glitch hasn't.
pub fn recovered(failed: Phone, fault: Fault, seed: Int) -> Phone {
  if fault == :dead_battery { after_power_cut(failed, seed) } else { reopened(failed) }
}
