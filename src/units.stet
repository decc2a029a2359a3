// The quantities that operators write down.

// This is ten times what an eight-digit dial can show in kiloliters.
pub const max_liters = 1_000_000_000_000

pub type Liters = Int where 0 <= it <= max_liters

// The most liters that a pipe can carry in an hour.
pub type Limit = Int where 1 <= it <= max_liters

pub type Rupees = Decimal(2)
pub type Price = Rupees where it >= 0

// How far a measurement may be from the truth, as a percentage of the measurement.
pub type Accuracy = Decimal(2) where 0 <= it <= 100

// An amount of water. The true amount is within `tolerance` liters of it.
pub data Measured { liters: Int, tolerance: Int }

pub spec fn Measured.covers(self, truth: Int) -> Bool {
  -@tolerance <= @liters - truth <= @tolerance
}

// Returns the most that a measurement may be wrong by, rounded up to a whole liter.
pub fn error_of(liters: Int, accuracy: Accuracy) -> Int {
  claim (result - 1) * 10_000 < liters * accuracy.units <= result * 10_000

  liters.mul_div(accuracy.units, 10_000, :ceiling) else panic("an error is at most 100%")
}

expect error_of(1000, 2) == 20
expect error_of(1001, 2) == 21
expect error_of(1000, 0.25) == 3
expect error_of(0, 5) == 0
expect error_of(max_liters, 100) == max_liters
