// Weights, and the bands of scale readings that a grader sorts by.

// This is several times the heaviest kiwifruit, so anything heavier is a typing mistake.
pub const max_grams = 1000

pub type FruitGrams = F64 where 0.0 < it <= F64(max_grams), "must be above 0 and at most 1000"
pub type Boundary = Int where 1 <= it <= max_grams

// A grader can only be set to multiples of its step, in grams.
pub type Step = Int where 1 <= it <= 100

// The readings of at least `from` grams, and less than `below`.
pub data Band { from: Boundary, below: Boundary } where from < below

pub fn Band.holds(self, grams: F64) -> Bool { F64(@from) <= grams < F64(@below) }

pub fn Band.is_on(self, step: Step) -> Bool { @from % step == 0 and @below % step == 0 }
