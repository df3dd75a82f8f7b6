"""The Python side of crop.stet.

Crops are often skewed, or blended from several orchards, so one bell curve isn't fitted to the
whole sample. Each sampled fruit stands for a narrow normal distribution of true weights (a kernel
density estimate), and the grader reads a true weight plus a normal error.

That smoothing blurs a crop's peaks, which can hide light trays. So each risk is estimated a second
time, from the sample as it was weighed.
"""
from __future__ import annotations

import math
from collections import Counter
from collections.abc import Iterable
from decimal import Decimal
from itertools import accumulate, pairwise
from operator import sub
from statistics import NormalDist, quantiles

from stet import Band, Estimate

MAX_GRAMS = 1000  # max_grams in weights.stet
WHOLE_CROP = 1_000_000_000  # whole_crop in crop.stet
SCALE = 10**30  # What 1 becomes in the running totals of Moments.
LEAST_SHARE = SCALE // 1_000_000  # A band with less than this has no fruit.
LEAST_BANDWIDTH = 0.5  # Weights that were recorded in whole grams mustn't look like spikes.
AS_WEIGHED_STDEV = 0.5
REACH = 9  # A float can't tell what lies beyond this many standard deviations from nothing.
STANDARD = NormalDist()


def tally(weights: list[float]) -> list[tuple[float, float]]:
    """Returns each sampled weight, with its share of the fruit."""
    # Grouping by tenths of a gram bounds the work that follows, however large the sample is.
    counts = Counter(round(weight, 1) for weight in weights)
    return [(weight, n / len(weights)) for weight, n in sorted(counts.items())]


def smooth(weights: list[float]) -> list[tuple[NormalDist, float]]:
    """Returns the distributions that make up the crop, each with its share of the fruit."""
    overall = NormalDist.from_samples(weights)
    lower, _, upper = quantiles(weights)

    # Silverman's rule of thumb, in which the quartiles keep an outlier from blurring the rest.
    spread = min(overall.stdev, (upper - lower) / 1.34)
    bandwidth = max(0.9 * spread * len(weights) ** -0.2, LEAST_BANDWIDTH)

    # Smoothing adds variance, so the centres move toward the mean by enough to take it out again.
    shrink = math.sqrt(1 - (bandwidth / overall.stdev) ** 2) if overall.stdev > bandwidth else 0
    return [
        (NormalDist(overall.mean + shrink * (weight - overall.mean), bandwidth), share)
        for weight, share in tally(weights)
    ]


def as_weighed(weights: list[float]) -> list[tuple[NormalDist, float]]:
    """Is like `smooth`, but leaves each fruit at its own weight."""
    return [(NormalDist(weight, AS_WEIGHED_STDEV), share) for weight, share in tally(weights)]


def moments_below(fruit: NormalDist, reading: NormalDist, grams: int) -> tuple[float, ...]:
    """Integrates powers 0 to 3 of a weight's offset from the mean, for readings below `grams`."""
    share = reading.cdf(grams)

    # `slope` is the part of a reading's offset that's expected to be real, so `edge` is the offset
    # of the fruit that read just `grams`.
    slope = fruit.variance / reading.variance
    edge = slope * (grams - fruit.mean)
    first = -fruit.variance * reading.pdf(grams)
    second = fruit.variance * share + first * edge
    third = first * (edge**2 + fruit.variance * (3 - slope))
    return share, first, second, third


def about_zero(mean: float, offsets: Iterable[float]) -> tuple[float, ...]:
    """Turns the moments of a weight's offset from `mean` into those of the weight itself."""
    share, first, second, third = offsets
    return (
        share,
        mean * share + first,
        mean**2 * share + 2 * mean * first + second,
        mean**3 * share + 3 * mean**2 * first + 3 * mean * second + third,
    )


def light_risk(excess: NormalDist, skewness: float) -> Decimal:
    """Returns the percent of trays whose excess over their promise is negative, rounded up."""
    margin = excess.mean / excess.stdev

    # A few very light fruit make more trays light than a bell curve would. The normal power
    # approximation finds the margin at which a bell curve has that risk, and holds beyond one
    # deviation. A few very heavy fruit get no credit, since they do nothing for the other trays.
    if skewness < 0 and margin > 1:
        lean = -skewness
        margin = (lean + 6 * margin) / (3 + math.sqrt(9 + lean**2 + 6 * lean * margin))
    return Decimal(math.ceil(STANDARD.cdf(-margin) * 10_000)).scaleb(-2)


class Moments:
    """Integrates powers 0 to 3 of a crop's true weights, for the readings below each whole gram."""

    def __init__(self, parts: list[tuple[NormalDist, float]], scale_error: float):
        steps = [[0.0] * (MAX_GRAMS + 1) for _ in range(4)]
        for fruit, share in parts:
            reading = fruit + NormalDist(0, scale_error)
            first = max(math.floor(reading.mean - REACH * reading.stdev), 0)
            last = min(math.ceil(reading.mean + REACH * reading.stdev), MAX_GRAMS)
            moments = [moments_below(fruit, reading, grams) for grams in range(first, last + 1)]
            for grams, (befores, afters) in enumerate(pairwise(moments), first + 1):
                for step, moment in zip(steps, about_zero(fruit.mean, map(sub, afters, befores))):
                    step[grams] += share * moment

        # A band is the difference of two totals. In floats, rounding would swamp a thin one's skew.
        self.shares, self.weights, self.squares, self.cubes = (
            list(accumulate(round(moment * SCALE) for moment in step)) for step in steps
        )

    def tray(self, band: Band, count: int, promised_grams: int) -> tuple[NormalDist, float] | None:
        """Returns a tray's excess over its promise and its skewness, if the band has fruit."""
        low, high = band.from_, band.below
        share = self.shares[high] - self.shares[low]
        if share < LEAST_SHARE:
            return None

        mean = (self.weights[high] - self.weights[low]) / share
        variance = (self.squares[high] - self.squares[low]) / share - mean**2
        cube = (self.cubes[high] - self.cubes[low]) / share
        skewness = (cube - 3 * mean * variance - mean**3) / variance**1.5

        # A tray adds up many independent fruit, so its weight is close to normal. Rounding to
        # nanograms keeps float noise from taking an even chance up to 50.01%.
        excess = NormalDist(round(count * mean - promised_grams, 9), math.sqrt(count * variance))
        return excess, skewness / math.sqrt(count)


class Crop:
    def __init__(self, smoothed: Moments, weighed: Moments):
        self.smoothed, self.weighed = smoothed, weighed

        # Rounding at the boundaries makes the shares of neighbouring bands add up exactly.
        self.shares_below = [round(share * WHOLE_CROP / SCALE) for share in smoothed.shares]

    @staticmethod
    def fit(weights: list[float], scale_error: float) -> Crop:
        return Crop(
            Moments(smooth(weights), scale_error), Moments(as_weighed(weights), scale_error)
        )

    def estimate(self, band: Band, count: int, promised_grams: int) -> Estimate | None:
        smoothed = self.smoothed.tray(band, count, promised_grams)
        if smoothed is None:
            return None

        weighed = self.weighed.tray(band, count, promised_grams)
        excess, _ = smoothed

        # A light tray counts as giving away nothing. It doesn't make up for a heavy one.
        surplus = excess.mean * (1 - excess.cdf(0)) + excess.variance * excess.pdf(0)
        return Estimate(
            share=self.shares_below[band.below] - self.shares_below[band.from_],
            smoothed_risk=light_risk(*smoothed),
            as_weighed_risk=light_risk(*weighed) if weighed else None,
            surplus_mg=round(surplus * 1000),
        )
