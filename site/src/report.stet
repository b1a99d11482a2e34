// What a person is told after a lunge.
import ./rules/stock { Haul }

// This many fish that broke out mean that the net was too tight.
const burst = 2500

pub data Report { caught: Int, broke_out: Int, missed: Int }

// Waits for the GPU to finish counting.
pub fn Report.of(haul: Haul) -> Report {
  claim result.caught == haul.caught.get()
  claim result.broke_out == haul.broke_out.get() and result.missed == haul.missed.get()

  Report {
    caught: await haul.caught.read(),
    broke_out: await haul.broke_out.read(),
    missed: await haul.missed.read(),
  }
}

pub fn Report.verdict(self) -> Str {
  if @broke_out >= burst { return "Too tight: they burst through." }
  if @missed > @caught { "Most were outside the mouth." } else { "A fine net." }
}

test "a burst is mentioned before a miss, and a tie is a fine net" {
  expect Report { caught: 9, broke_out: 2500, missed: 10 }.verdict()
    == "Too tight: they burst through."
  expect Report { caught: 9, broke_out: 2499, missed: 10 }.verdict()
    == "Most were outside the mouth."
  expect Report { caught: 10, broke_out: 2499, missed: 10 }.verdict() == "A fine net."
}
