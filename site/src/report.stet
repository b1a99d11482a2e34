// What a person is told after a lunge.
import ./rules/stock { Haul }
import ./trip { Leg }

// This many fish that broke out mean that the net was too tight.
const burst = 2500

// `leg` is the hunt that the lunge was made in, and none in free play.
pub data Report { caught: Int, broke_out: Int, missed: Int, leg: Leg? = none }

// Waits for the GPU to finish counting.
pub fn Report.of(haul: Haul, leg: Leg? = none) -> Report {
  claim result.caught == haul.caught.get()
  claim result.broke_out == haul.broke_out.get() and result.missed == haul.missed.get()

  Report {
    caught: await haul.caught.read(),
    broke_out: await haul.broke_out.read(),
    missed: await haul.missed.read(),
    leg,
  }
}

pub fn Report.verdict(self) -> Str {
  if @broke_out >= burst { return "Too tight: they burst through." }
  if @leg is some(hunt) and hunt.is_starred_by(@caught) { return "A fine net." }
  if @missed > @caught { "Most were outside the mouth." } else { "A fine net." }
}

test "a burst is mentioned before a miss, and a tie is a fine net" {
  expect Report { caught: 9, broke_out: 2500, missed: 10 }.verdict()
    == "Too tight: they burst through."
  expect Report { caught: 9, broke_out: 2499, missed: 10 }.verdict()
    == "Most were outside the mouth."
  expect Report { caught: 10, broke_out: 2499, missed: 10 }.verdict() == "A fine net."
}

test "a catch that earns a star is a fine net however many were missed, unless they burst through" {
  for (caught, broke_out, missed, line) in [
    (12_649, 0, 17_351, "A fine net."),
    (11_000, 0, 19_000, "A fine net."),
    (10_999, 0, 19_001, "Most were outside the mouth."),
    (11_000, 2500, 16_500, "Too tight: they burst through."),
  ] {
    expect Report { caught, broke_out, missed, leg: trip.legs[2] }.verdict() == line
  }

  expect Report { caught: 12_649, broke_out: 0, missed: 17_351 }.verdict()
    == "Most were outside the mouth."
}
