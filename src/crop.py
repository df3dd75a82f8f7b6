"""The Python side of crop.stet.

Crops are often skewed, or blended from several orchards, so one bell curve isn't fitted to the
whole sample. Each sampled fruit stands for a narrow normal distribution of true weights (a kernel
density estimate), and the grader reads a true weight plus a normal error.

That smoothing blurs a crop's peaks, which can hide light trays. So each risk is estimated a second
time, from the sample as it was weighed.

Both take a tray's weight to be close to normal, which it isn't if some trays get a runt. So a band
with runts gets a third estimate, which supposes nothing about that shape.
"""
from __future__ import annotations

import cmath
import math
from array import array
from bisect import bisect, bisect_left
from collections import Counter
from collections.abc import Iterable
from decimal import Decimal
from functools import cache, lru_cache
from itertools import accumulate, groupby, pairwise
from operator import mul, sub
from statistics import NormalDist, fmean, quantiles

from stet import Band, Estimate

MAX_GRAMS = 1000  # max_grams in weights.stet
WHOLE_CROP = 1_000_000_000  # whole_crop in crop.stet
SCALE = 10**30  # What 1 becomes in the running totals of Moments.
LEAST_SHARE = SCALE // 1_000_000  # A band with less than this has no fruit.
LEAST_BANDWIDTH = 0.5  # Weights that were recorded in whole grams mustn't look like spikes.
AS_WEIGHED_STDEV = 0.5
REACH = 9  # A float can't tell what lies beyond this many standard deviations from nothing.
STANDARD = NormalDist()
LEAST_RELIABLE_COUNT = 10  # least_reliable_count in report.stet
HEAVIEST_RUNT = 0.9  # This is a share of the median weight.
LEAST_RUNTS = 0.0001  # A band with fewer than this to a tray has none.
MOST_TERMS = 1024  # This bounds the work on a band. It resolves about 1/500 of a series' span.


def tally(weights: list[float]) -> list[tuple[float, float]]:
    """Returns each sampled weight, with its share of the fruit."""
    # Grouping by tenths of a gram bounds the work that follows, however large the sample is.
    counts = Counter(round(weight, 1) for weight in weights)
    return [(weight, n / len(weights)) for weight, n in sorted(counts.items())]


def smooth(weights: list[float]) -> list[tuple[NormalDist, float]]:
    """Returns the distributions that make up the crop, each with its share of the fruit."""
    overall = NormalDist.from_samples(weights)
    lower, _, upper = quantiles(weights)

    # Silverman's rule of thumb, in which the quartiles keep an outlier from blurring the rest.
    spread = min(overall.stdev, (upper - lower) / 1.34)
    bandwidth = max(0.9 * spread * len(weights) ** -0.2, LEAST_BANDWIDTH)

    # Smoothing adds variance, so the centres move toward the mean by enough to take it out again.
    shrink = math.sqrt(1 - (bandwidth / overall.stdev) ** 2) if overall.stdev > bandwidth else 0
    return [
        (NormalDist(overall.mean + shrink * (weight - overall.mean), bandwidth), share)
        for weight, share in tally(weights)
    ]


def as_weighed(weights: list[float]) -> list[tuple[NormalDist, float]]:
    """Is like `smooth`, but leaves each fruit at its own weight."""
    return [(NormalDist(weight, AS_WEIGHED_STDEV), share) for weight, share in tally(weights)]


def moments_below(fruit: NormalDist, reading: NormalDist, grams: int) -> tuple[float, ...]:
    """Integrates powers 0 to 3 of a weight's offset from the mean, for readings below `grams`."""
    share = reading.cdf(grams)

    # `slope` is the part of a reading's offset that's expected to be real, so `edge` is the offset
    # of the fruit that read just `grams`.
    slope = fruit.variance / reading.variance
    edge = slope * (grams - fruit.mean)
    first = -fruit.variance * reading.pdf(grams)
    second = fruit.variance * share + first * edge
    third = first * (edge**2 + fruit.variance * (3 - slope))
    return share, first, second, third


def about_zero(mean: float, offsets: Iterable[float]) -> tuple[float, ...]:
    """Turns the moments of a weight's offset from `mean` into those of the weight itself."""
    share, first, second, third = offsets
    return (
        share,
        mean * share + first,
        mean**2 * share + 2 * mean * first + second,
        mean**3 * share + 3 * mean**2 * first + 3 * mean * second + third,
    )


def percent_rounded_up(chance: float) -> Decimal:
    return Decimal(math.ceil(chance * 10_000)).scaleb(-2)


def bell_curve_risk(excess: NormalDist, skewness: float) -> Decimal:
    """Returns the percent of trays whose excess over their promise is negative, rounded up."""
    margin = excess.mean / excess.stdev

    # A few very light fruit make more trays light than a bell curve would. The normal power
    # approximation finds the margin at which a bell curve has that risk, and holds beyond one
    # deviation. A few very heavy fruit get no credit, since they do nothing for the other trays.
    if skewness < 0 and margin > 1:
        lean = -skewness
        margin = (lean + 6 * margin) / (3 + math.sqrt(9 + lean**2 + 6 * lean * margin))
    return percent_rounded_up(STANDARD.cdf(-margin))


class Moments:
    """Integrates powers 0 to 3 of a crop's true weights, for the readings below each whole gram."""

    def __init__(self, parts: list[tuple[NormalDist, float]], scale_error: float):
        steps = [[0.0] * (MAX_GRAMS + 1) for _ in range(4)]
        for fruit, share in parts:
            reading = fruit + NormalDist(0, scale_error)
            first = max(math.floor(reading.mean - REACH * reading.stdev), 0)
            last = min(math.ceil(reading.mean + REACH * reading.stdev), MAX_GRAMS)
            moments = [moments_below(fruit, reading, grams) for grams in range(first, last + 1)]
            for grams, (befores, afters) in enumerate(pairwise(moments), first + 1):
                for step, moment in zip(steps, about_zero(fruit.mean, map(sub, afters, befores))):
                    step[grams] += share * moment

        # A band is the difference of two totals. In floats, rounding would swamp a thin one's skew.
        self.shares, self.weights, self.squares, self.cubes = (
            list(accumulate(round(moment * SCALE) for moment in step)) for step in steps
        )

    def tray(self, band: Band, count: int, promised_grams: int) -> tuple[NormalDist, float] | None:
        """Returns a tray's excess over its promise and its skewness, if the band has fruit."""
        low, high = band.from_, band.below
        share = self.shares[high] - self.shares[low]
        if share < LEAST_SHARE:
            return None

        mean = (self.weights[high] - self.weights[low]) / share
        variance = (self.squares[high] - self.squares[low]) / share - mean**2
        cube = (self.cubes[high] - self.cubes[low]) / share
        skewness = (cube - 3 * mean * variance - mean**3) / variance**1.5

        # A tray adds up many independent fruit, so its weight is close to normal. Rounding to
        # nanograms keeps float noise from taking an even chance up to 50.01%.
        excess = NormalDist(round(count * mean - promised_grams, 9), math.sqrt(count * variance))
        return excess, skewness / math.sqrt(count)


def runt_limit(median: float, spread: float) -> float:
    """Returns the weight that a runt is under. On a bell curve, 5.5 spreads are 3.7 deviations."""
    return min(median - 5.5 * spread, HEAVIEST_RUNT * median)


def median_and_spread(quartiles: Iterable[float]) -> tuple[float, float]:
    """The spread is to the nearer quartile, so that neither runts nor heavy fruit can widen it."""
    lower, median, upper = quartiles
    return median, min(median - lower, upper - median)


def power_of_two_from(least: float) -> int:
    return 2 ** math.ceil(math.log2(least))


def frequencies(span: int, terms: int) -> list[float]:
    """Returns those of a square wave that changes sign every `span` grams."""
    return [math.pi * (2 * term + 1) / span for term in range(terms)]


class Draws:
    """Trays that are drawn at random from the sampled fruit that a band takes."""

    def __init__(self, weights: list[float], scale_error: float):
        # Grouping by grams bounds the work that follows. Each group keeps its mean weight.
        groups = [list(group) for _, group in groupby(sorted(weights), math.floor)]
        self.weights = [fmean(group) for group in groups]
        self.shares = [len(group) / len(weights) for group in groups]
        self.error = NormalDist(0, scale_error)
        self.lowest_reading = math.floor(self.weights[0] - REACH * scale_error)
        self.above_readings = math.floor(self.weights[-1] + REACH * scale_error) + 1
        self.crop_runt_limit = runt_limit(*median_and_spread(quantiles(weights)))

        # Many bands share each of these answers.
        self.shares_below = cache(self.shares_below)
        self.totals_below = cache(self.totals_below)
        self.risk_between = lru_cache(MAX_GRAMS)(self.risk_between)
        self.waves = cache(self.waves)
        self.waves_below = cache(self.waves_below)
        self.square_wave = cache(self.square_wave)

    def shares_below(self, grams: int) -> list[float]:
        """Returns the share of the fruit that has each weight, and reads below `grams`."""
        return [
            share * (self.error.cdf(grams - weight) if self.error.stdev else weight < grams)
            for weight, share in zip(self.weights, self.shares)
        ]

    def totals_below(self, grams: int) -> array:
        return array("d", accumulate(self.shares_below(grams), initial=0))

    def share_under(self, low: int, high: int, weight: float) -> float:
        """Returns the share of the fruit that a band takes, and that's lighter than `weight`."""
        lighter = bisect_left(self.weights, weight)
        return self.totals_below(high)[lighter] - self.totals_below(low)[lighter]

    def weights_at(self, low: int, high: int, *parts: float) -> list[float]:
        """Returns the weights that those parts of a band's fruit are under."""
        lows, highs = self.totals_below(low), self.totals_below(high)
        share, places = highs[-1] - lows[-1], range(1, len(self.weights))
        return [
            self.weights[bisect(places, part * share, key=lambda i: highs[i] - lows[i])]
            for part in parts
        ]

    def runt_risk(self, band: Band, count: int, promised_grams: int) -> Decimal | None:
        """Returns the percent of trays that are light, rounded up, if the band has runts."""
        if count < LEAST_RELIABLE_COUNT:
            return None

        # Bands that differ only where no fruit could read have one answer.
        low, high = max(band.from_, self.lowest_reading), min(band.below, self.above_readings)
        return self.risk_between(low, high, count, promised_grams)

    def risk_between(self, low: int, high: int, count: int, promised_grams: int) -> Decimal | None:
        share = self.share_under(low, high, math.inf)
        if share < LEAST_SHARE / SCALE:
            return None

        # Most bands fail the tests below, which this finds without a search for their quartiles.
        too_few = share * LEAST_RUNTS / count
        is_narrow = self.share_under(low, high, low / HEAVIEST_RUNT) > share / 2
        if is_narrow and self.share_under(low, high, self.crop_runt_limit) <= too_few:
            return None

        median, spread = median_and_spread(self.weights_at(low, high, 0.25, 0.5, 0.75))
        limit = runt_limit(median, spread)

        # The crop's ordinary fruit don't become runts by being misread into a heavier band.
        if limit <= low:
            limit = min(limit, self.crop_runt_limit)
        if self.share_under(low, high, limit) <= too_few:
            return None

        # The series is an approximation, whose noise mustn't be rounded up, or leave 0 to 100%.
        chance = round(self.light_chance(low, high, count, promised_grams, spread), 6)
        return percent_rounded_up(min(max(chance, 0), 1))

    def light_chance(
        self, low: int, high: int, count: int, promised_grams: int, spread: float
    ) -> float:
        """Averages the sign of a tray's excess as a Fourier series, which is Davies's method.

        A wave's average over trays is its average over single fruit, to the power of the count.
        """
        shares = list(map(sub, self.shares_below(high), self.shares_below(low)))
        share, moments = sum(shares), list(map(mul, shares, self.weights))
        mean = sum(moments) / share
        variance = sum(map(mul, moments, self.weights)) / share - mean**2 + AS_WEIGHED_STDEV**2
        excess = count * mean - promised_grams

        # Hardly any tray is further than this from the average, even with a few odd fruit.
        lightest, heaviest = self.weights_at(low, high, 1e-7 / count, 1 - 1e-7 / count)
        reach = 6 * math.sqrt(count * variance) + 3 * max(mean - lightest, heaviest - mean)
        if abs(excess) > reach:
            return float(excess < 0)

        # The series has to span every tray, and be far finer than the spread of those with no odd
        # fruit. Powers of two let bands share their waves.
        span = power_of_two_from(abs(excess) + reach)
        tray_spread = math.sqrt(count) * max(spread, AS_WEIGHED_STDEV)
        terms = min(power_of_two_from(1.5 * span / tray_spread), MOST_TERMS)
        sign = sum(
            factor * ((below_high - below_low) / share) ** count
            for factor, below_low, below_high in zip(
                self.square_wave(count, promised_grams, span, terms),
                self.waves_below(low, span, terms),
                self.waves_below(high, span, terms),
            )
        )
        return (1 - sign.imag) / 2

    def waves(self, frequency: float) -> list[complex]:
        return [cmath.rect(1, frequency * weight) for weight in self.weights]

    def waves_below(self, grams: int, span: int, terms: int) -> list[complex]:
        """Integrates each of the series' waves, for the readings below `grams`."""
        shares = self.shares_below(grams)
        return [sum(map(mul, shares, self.waves(each))) for each in frequencies(span, terms)]

    @staticmethod
    def square_wave(count: int, promised_grams: int, span: int, terms: int) -> list[complex]:
        """Returns the factors of a series that's -1 for a light tray, and 1 for any other."""
        factors = []
        for term, frequency in enumerate(frequencies(span, terms)):
            blur = count * (AS_WEIGHED_STDEV * frequency) ** 2 / 2  # Each fruit is as weighed.
            fade = 16 * (term / terms) ** 8  # A series that stopped short would ripple.
            height = 4 / (frequency * span) * math.exp(-blur - fade)
            factors.append(cmath.rect(height, -frequency * promised_grams))
        return factors


class Crop:
    def __init__(self, smoothed: Moments, weighed: Moments, draws: Draws):
        self.smoothed, self.weighed, self.draws = smoothed, weighed, draws

        # Rounding at the boundaries makes the shares of neighbouring bands add up exactly.
        self.billionths_below = [round(share * WHOLE_CROP / SCALE) for share in smoothed.shares]

    @staticmethod
    def fit(weights: list[float], scale_error: float) -> Crop:
        return Crop(
            Moments(smooth(weights), scale_error),
            Moments(as_weighed(weights), scale_error),
            Draws(weights, scale_error),
        )

    def estimate(self, band: Band, count: int, promised_grams: int) -> Estimate | None:
        smoothed = self.smoothed.tray(band, count, promised_grams)
        if smoothed is None:
            return None

        weighed = self.weighed.tray(band, count, promised_grams)
        excess, _ = smoothed

        # A light tray counts as giving away nothing. It doesn't make up for a heavy one.
        surplus = excess.mean * (1 - excess.cdf(0)) + excess.variance * excess.pdf(0)
        return Estimate(
            share=self.billionths_below[band.below] - self.billionths_below[band.from_],
            smoothed_risk=bell_curve_risk(*smoothed),
            as_weighed_risk=bell_curve_risk(*weighed) if weighed else None,
            runt_risk=self.draws.runt_risk(band, count, promised_grams),
            surplus_mg=round(surplus * 1000),
        )
