// What the packhouse asks of any recommendation, and what its grader can be set to.
import ./crop { Percent }
import ./weights { Step }

pub type RiskLimit = Percent where 0 < it < 100

pub data Policy { max_risk: RiskLimit, min_sampled: Size, step: Step = 1 }
