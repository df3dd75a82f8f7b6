// Estimates what a band of scale readings would put in a tray. crop.py answers the port, using
// Python's statistics.NormalDist.
import ./sizes { FruitPerTray, TrayGrams }
import ./weights { Band, FruitGrams, max_grams }

// The standard deviation of the grader's readings of one fruit, in grams.
pub type ScaleError = F64 where 0.0 <= it <= F64(max_grams), "must be 0 to 1000"

pub const whole_crop = 1_000_000_000
pub type Share = Int where 1 <= it <= whole_crop

pub type Percent = Decimal(2)

// A risk is rounded up, so that rounding can't bring it within a limit.
pub type Risk = Percent where 0 <= it <= 100

// Smoothing the sample can hide light trays, so a band's risk is also estimated without it.
// Both of those can miss the trays that runts make light, so a band with runts has a third risk.
pub data Estimate {
  share: Share,  // the fruit that the band takes, out of `whole_crop`
  smoothed_risk: Risk,
  as_weighed_risk: Risk?,   // none if that expects less than one fruit in a million in the band
  runt_risk: Risk? = none,  // none if the band has no runts, or the pack has fewer than 10 fruit
  surplus_mg: Size,         // what the average tray holds above its promised weight
}

// The risk that's held to the limit, and shown.
pub fn Estimate.light_risk(self) -> Risk {
  claim result >= @smoothed_risk and if @as_weighed_risk is some(risk) { result >= risk }
  claim if @runt_risk is some(risk) { result >= risk }
  claim result == @smoothed_risk or result == @as_weighed_risk or result == @runt_risk

  max(@smoothed_risk, max(@as_weighed_risk else 0, @runt_risk else 0))
}

// How the crop's true weights are spread over the grader's readings.
pub foreign type Crop

pub port Crops {
  Crop.fit(weights: [FruitGrams], scale_error: ScaleError) -> Crop

  // Returns none if the band takes less than one fruit in a million of the smoothed sample.
  Crop.estimate(self, band: Band, count: FruitPerTray, promised_grams: TrayGrams) readonly
    -> Estimate?
}

// A table of estimates, by band, count and promised weight. A band with no fruit has no entry.
pub type Answers = Map<(Band, FruitPerTray, TrayGrams), Estimate>

// Every estimate so far is the one in the table. There is such a table as long as Python gives one
// question one answer, which crop.tests tries. A claim can't ask Python, so it reads the table.
pub spec fn python_gives(answers: Answers) -> Bool {
  every Crop.estimate(_, band, count, promised_grams) returned answer {
    answer == answers.get((band, count, promised_grams))
  }
}
