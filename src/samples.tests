// Registers for the tests of the pure modules.
import time { Date }
import ./plan
import ./register { Register }

pub const today = Date { year: 2027, month: 1, day: 7 }

// Each dataset's fingerprint is its first path.
pub fn published(paths: [Str]) -> Register {
  var register = Register.new()
  for path in paths { register.publish(path, path, today) }
  register
}

pub fn after(register: Register, plan_text: Str) -> Register {
  plan.apply(register, plan.parse(plan_text), today)
}
