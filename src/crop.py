"""The Python side of crop.stet.

Crops are often skewed, or blended from several orchards, so one bell curve isn't fitted to the
whole sample. Each sampled fruit stands for a narrow normal distribution of true weights (a kernel
density estimate), and the grader reads a true weight plus a normal error.

That smoothing blurs a crop's peaks, which can hide light trays. So each risk is estimated a second
time, from the sample as it was weighed.

Both take a tray's weight to be close to normal, which it isn't if some trays get a runt. So a band
with runts gets a third estimate, which supposes nothing about that shape.
"""
from __future__ import annotations

import cmath
import math
from array import array
from bisect import bisect, bisect_left
from collections import Counter
from collections.abc import Iterable
from decimal import Decimal
from functools import cache, lru_cache
from itertools import accumulate, groupby, pairwise
from operator import mul, sub
from statistics import NormalDist, fmean, quantiles

from stet import Band, Estimate

MAX_GRAMS = 1000  # max_grams in weights.stet
WHOLE_CROP = 1_000_000_000  # whole_crop in crop.stet
SCALE = 10**30  # What 1 becomes in the running totals of Moments.
LEAST_SHARE = SCALE // 1_000_000  # A band with less than this has no fruit.
LEAST_INTAKE = LEAST_SHARE / SCALE
LEAST_BANDWIDTH = 0.5  # Weights that were recorded in whole grams mustn't look like spikes.
AS_WEIGHED_STDEV = 0.5
REACH = 9  # A float can't tell what lies beyond this many standard deviations from nothing.
STANDARD = NormalDist()
HUNDREDTH = Decimal("0.01")
LEAST_RELIABLE_COUNT = 10  # least_reliable_count in report.stet
HEAVIEST_RUNT = 0.9  # This is a share of the median weight.
RUNT_SPREADS = 5.5  # A runt is this far below the median, which is 3.7 deviations on a bell curve.
LEAST_RUNTS = 0.0001  # A band with fewer than this to a tray has none.


def tally(weights: list[float]) -> list[tuple[float, float]]:
    """Returns each sampled weight, with its share of the fruit."""
    # Grouping by tenths of a gram bounds the work that follows, however large the sample is.
    counts = Counter(round(weight, 1) for weight in weights)
    return [(weight, n / len(weights)) for weight, n in sorted(counts.items())]


def smooth(weights: list[float]) -> list[tuple[NormalDist, float]]:
    """Returns the distributions that make up the crop, each with its share of the fruit."""
    overall = NormalDist.from_samples(weights)
    lower, _, upper = quantiles(weights)

    # Silverman's rule of thumb, in which the quartiles keep an outlier from blurring the rest.
    spread = min(overall.stdev, (upper - lower) / 1.34)
    bandwidth = max(0.9 * spread * len(weights) ** -0.2, LEAST_BANDWIDTH)

    # Smoothing adds variance, so the centres move toward the mean by enough to take it out again.
    shrink = math.sqrt(1 - (bandwidth / overall.stdev) ** 2) if overall.stdev > bandwidth else 0
    return [
        (NormalDist(overall.mean + shrink * (weight - overall.mean), bandwidth), share)
        for weight, share in tally(weights)
    ]


def as_weighed(weights: list[float]) -> list[tuple[NormalDist, float]]:
    """Is like `smooth`, but leaves each fruit at its own weight."""
    return [(NormalDist(weight, AS_WEIGHED_STDEV), share) for weight, share in tally(weights)]


def moments_below(fruit: NormalDist, reading: NormalDist, grams: int) -> tuple[float, ...]:
    """Integrates powers 0 to 3 of a weight's offset from the mean, for readings below `grams`."""
    share = reading.cdf(grams)

    # `slope` is the part of a reading's offset that's expected to be real, so `edge` is the offset
    # of the fruit that read just `grams`.
    slope = fruit.variance / reading.variance
    edge = slope * (grams - fruit.mean)
    first = -fruit.variance * reading.pdf(grams)
    second = fruit.variance * share + first * edge
    third = first * (edge**2 + fruit.variance * (3 - slope))
    return share, first, second, third


def about_zero(mean: float, offsets: Iterable[float]) -> tuple[float, ...]:
    """Turns the moments of a weight's offset from `mean` into those of the weight itself."""
    share, first, second, third = offsets
    return (
        share,
        mean * share + first,
        mean**2 * share + 2 * mean * first + second,
        mean**3 * share + 3 * mean**2 * first + 3 * mean * second + third,
    )


def percent_rounded_up(chance: float) -> Decimal:
    return math.ceil(chance * 10_000) * HUNDREDTH


def bell_curve_risk(excess: NormalDist, skewness: float) -> Decimal:
    """Returns the percent of trays whose excess over their promise is negative, rounded up."""
    margin = excess.mean / excess.stdev

    # A few very light fruit make more trays light than a bell curve would. The normal power
    # approximation finds the margin at which a bell curve has that risk, and holds beyond one
    # deviation. A few very heavy fruit get no credit, since they do nothing for the other trays.
    if skewness < 0 and margin > 1:
        lean = -skewness
        margin = (lean + 6 * margin) / (3 + math.sqrt(9 + lean**2 + 6 * lean * margin))
    return percent_rounded_up(STANDARD.cdf(-margin))


class Moments:
    """Integrates powers 0 to 3 of a crop's true weights, for the readings below each whole gram."""

    def __init__(self, parts: list[tuple[NormalDist, float]], scale_error: float):
        steps = [[0.0] * (MAX_GRAMS + 1) for _ in range(4)]
        for fruit, share in parts:
            reading = fruit + NormalDist(0, scale_error)
            first = max(math.floor(reading.mean - REACH * reading.stdev), 0)
            last = min(math.ceil(reading.mean + REACH * reading.stdev), MAX_GRAMS)
            moments = [moments_below(fruit, reading, grams) for grams in range(first, last + 1)]
            for grams, (befores, afters) in enumerate(pairwise(moments), first + 1):
                for step, moment in zip(steps, about_zero(fruit.mean, map(sub, afters, befores))):
                    step[grams] += share * moment

        # A band is the difference of two totals. In floats, rounding would swamp a thin one's skew.
        self.shares, self.weights, self.squares, self.cubes = (
            list(accumulate(round(moment * SCALE) for moment in step)) for step in steps
        )

    def tray(self, band: Band, count: int, promised_grams: int) -> tuple[NormalDist, float] | None:
        """Returns a tray's excess over its promise and its skewness, if the band has fruit."""
        low, high = band.from_, band.below
        share = self.shares[high] - self.shares[low]
        if share < LEAST_SHARE:
            return None

        mean = (self.weights[high] - self.weights[low]) / share
        variance = (self.squares[high] - self.squares[low]) / share - mean**2
        cube = (self.cubes[high] - self.cubes[low]) / share
        skewness = (cube - 3 * mean * variance - mean**3) / variance**1.5

        # A tray adds up many independent fruit, so its weight is close to normal. Rounding to
        # nanograms keeps float noise from taking an even chance up to 50.01%.
        excess = NormalDist(round(count * mean - promised_grams, 9), math.sqrt(count * variance))
        return excess, skewness / math.sqrt(count)


class GradedSample:
    """The sampled fruit, and how the scale would read them."""

    def __init__(self, weights: list[float], scale_error: float):
        # Grouping by grams bounds the work that follows. Each group keeps its mean weight.
        groups = [list(group) for _, group in groupby(sorted(weights), math.floor)]
        self.weights = [fmean(group) for group in groups]
        self.shares = [len(group) / len(weights) for group in groups]
        self.error = NormalDist(0, scale_error)
        self.lowest_reading = math.floor(self.weights[0] - REACH * scale_error)
        self.above_readings = math.floor(self.weights[-1] + REACH * scale_error) + 1

        # Many bands share each boundary.
        self.shares_below = cache(self.shares_below)
        self.totals_below = cache(self.totals_below)

    def shares_below(self, grams: int) -> list[float]:
        """Returns the share of the fruit that has each weight, and reads below `grams`."""
        return [
            share * (self.error.cdf(grams - weight) if self.error.stdev else weight < grams)
            for weight, share in zip(self.weights, self.shares)
        ]

    def totals_below(self, grams: int) -> array:
        return array("d", accumulate(self.shares_below(grams), initial=0))


class Intake:
    """The sampled fruit that read from `low` to under `high`."""

    def __init__(self, sample: GradedSample, low: int, high: int):
        self.weights, self.low, self.high = sample.weights, low, high
        self.lows, self.highs = sample.totals_below(low), sample.totals_below(high)
        self.share = self.highs[-1] - self.lows[-1]

    def share_under(self, weight: float) -> float:
        """Returns the share of the sample that's taken, and that's lighter than `weight`."""
        lighter = bisect_left(self.weights, weight)
        return self.highs[lighter] - self.lows[lighter]

    def weight_at(self, part: float) -> float:
        """Returns the weight that this part of the intake is under."""
        lows, highs, places = self.lows, self.highs, range(1, len(self.weights))
        return self.weights[bisect(places, part * self.share, key=lambda i: highs[i] - lows[i])]


def median_and_spread(quartiles: Iterable[float]) -> tuple[float, float]:
    """The spread is to the nearer quartile, so that neither runts nor heavy fruit can widen it."""
    lower, median, upper = quartiles
    return median, min(median - lower, upper - median)


class Runts:
    """Decides what a runt is. README.md gives this rule in words."""

    def __init__(self, weights: list[float]):
        self.crop_limit = self.limit(*median_and_spread(quantiles(weights)))

    def limit(self, median: float, spread: float) -> float:
        """Returns the weight that a runt is under."""
        return min(median - RUNT_SPREADS * spread, HEAVIEST_RUNT * median)

    def are_in(self, intake: Intake, count: int, median: float, spread: float) -> bool:
        limit = self.limit(median, spread)

        # The crop's ordinary fruit don't become runts by being misread into a heavier band.
        if limit <= intake.low:
            limit = min(limit, self.crop_limit)
        return intake.share_under(limit) > intake.share * LEAST_RUNTS / count

    def are_ruled_out(self, intake: Intake, count: int) -> bool:
        """Spares most bands a search for their quartiles, and never changes an answer.

        A heavier median or a smaller spread can only make more runts. So any weight that's above
        the median may stand in for it, and this guess is the one that suits a narrow band.
        """
        guess = intake.low / HEAVIEST_RUNT
        is_above_median = intake.share_under(guess) > intake.share / 2
        return is_above_median and not self.are_in(intake, count, guess, spread=0)


def power_of_two_from(least: float) -> int:
    return 2 ** math.ceil(math.log2(least))


def frequencies(span: int, terms: int) -> list[float]:
    """Returns those of a square wave that changes sign every `span` grams."""
    return [math.pi * (2 * term + 1) / span for term in range(terms)]


class TraySeries:
    """Averages the sign of a tray's excess as a Fourier series, which is Davies's method.

    A wave's average over trays is its average over single fruit, to the power of the count. The
    constants are margins, which runts.tests holds to an exact sum of every tray.
    """

    PLACES = 6  # A chance is rounded to these, which drops the series' noise.

    # The series spans the trays that aren't too rare to show in those places.
    RARE_TRAYS = 1e-7  # Weights that fewer trays than this would get, at either end, are ignored.
    DEVIATIONS = 6  # A bell curve has one tray in a billion beyond this, on each side.
    ODD_FRUIT = 3  # Beyond that, there's room for this many of the lightest or heaviest fruit.

    # This makes the shortest wave about two thirds of the spread of ordinary trays, or less.
    TERMS_TO_A_SPREAD = 1.5
    MOST_TERMS = 1024  # This bounds the work on a band. It resolves about 1/500 of a series' span.

    # A series that stopped short would ripple, so its terms fade out.
    FADE_DEPTH = 16  # They end at e^-16, or about 1e-7, of their height.
    FADE_POWER = 8  # Halfway there, they have lost only 6%.

    def __init__(self, sample: GradedSample):
        self.sample = sample

        # Spans and terms are powers of two, so that many bands share each of these.
        self.waves = cache(self.waves)
        self.waves_below = cache(self.waves_below)
        self.square_wave = cache(self.square_wave)

    def light_chance(self, intake: Intake, count: int, promised_grams: int, spread: float) -> float:
        weights, shares_below = self.sample.weights, self.sample.shares_below
        shares = list(map(sub, shares_below(intake.high), shares_below(intake.low)))
        share, moments = sum(shares), list(map(mul, shares, weights))
        mean = sum(moments) / share
        variance = sum(map(mul, moments, weights)) / share - mean**2 + AS_WEIGHED_STDEV**2
        excess = count * mean - promised_grams

        # Hardly any tray is further than `reach` from the average.
        rare = self.RARE_TRAYS / count
        oddest = max(mean - intake.weight_at(rare), intake.weight_at(1 - rare) - mean)
        reach = self.DEVIATIONS * math.sqrt(count * variance) + self.ODD_FRUIT * oddest
        if abs(excess) > reach:
            return float(excess < 0)

        span = power_of_two_from(abs(excess) + reach)
        tray_spread = math.sqrt(count) * max(spread, AS_WEIGHED_STDEV)
        terms = min(power_of_two_from(self.TERMS_TO_A_SPREAD * span / tray_spread), self.MOST_TERMS)
        sign = sum(
            factor * ((below_high - below_low) / share) ** count
            for factor, below_low, below_high in zip(
                self.square_wave(count, promised_grams, span, terms),
                self.waves_below(intake.low, span, terms),
                self.waves_below(intake.high, span, terms),
            )
        )

        # The series is an approximation, whose noise mustn't be rounded up, or leave 0 to 100%.
        return min(max(round((1 - sign.imag) / 2, self.PLACES), 0), 1)

    def waves(self, frequency: float) -> list[complex]:
        return [cmath.rect(1, frequency * weight) for weight in self.sample.weights]

    def waves_below(self, grams: int, span: int, terms: int) -> list[complex]:
        """Integrates each of the series' waves, for the readings below `grams`."""
        shares = self.sample.shares_below(grams)
        return [sum(map(mul, shares, self.waves(each))) for each in frequencies(span, terms)]

    def square_wave(self, count: int, promised_grams: int, span: int, terms: int) -> list[complex]:
        """Returns the factors of a series that's -1 for a light tray, and 1 for any other."""
        factors = []
        for term, frequency in enumerate(frequencies(span, terms)):
            blur = count * (AS_WEIGHED_STDEV * frequency) ** 2 / 2  # Each fruit is as weighed.
            fade = self.FADE_DEPTH * (term / terms) ** self.FADE_POWER
            height = 4 / (frequency * span) * math.exp(-blur - fade)
            factors.append(cmath.rect(height, -frequency * promised_grams))
        return factors


class Draws:
    """Trays that are drawn at random from the sampled fruit that a band takes."""

    def __init__(self, weights: list[float], scale_error: float):
        self.sample = GradedSample(weights, scale_error)
        self.runts = Runts(weights)
        self.series = TraySeries(self.sample)
        self.risk_between = lru_cache(MAX_GRAMS)(self.risk_between)

    def runt_risk(self, band: Band, count: int, promised_grams: int) -> Decimal | None:
        """Returns the percent of trays that are light, rounded up, if the band has runts."""
        if count < LEAST_RELIABLE_COUNT:
            return None

        # Bands that differ only where no fruit could read have one answer, which is cached.
        low = max(band.from_, self.sample.lowest_reading)
        high = min(band.below, self.sample.above_readings)
        return self.risk_between(low, high, count, promised_grams)

    def risk_between(self, low: int, high: int, count: int, promised_grams: int) -> Decimal | None:
        intake = Intake(self.sample, low, high)
        if intake.share < LEAST_INTAKE or self.runts.are_ruled_out(intake, count):
            return None

        median, spread = median_and_spread(map(intake.weight_at, (0.25, 0.5, 0.75)))
        if not self.runts.are_in(intake, count, median, spread):
            return None

        return percent_rounded_up(self.series.light_chance(intake, count, promised_grams, spread))


class Crop:
    def __init__(self, smoothed: Moments, weighed: Moments, draws: Draws):
        self.smoothed, self.weighed, self.draws = smoothed, weighed, draws

        # Rounding at the boundaries makes the shares of neighbouring bands add up exactly.
        self.billionths_below = [round(share * WHOLE_CROP / SCALE) for share in smoothed.shares]

    @staticmethod
    def fit(weights: list[float], scale_error: float) -> Crop:
        return Crop(
            Moments(smooth(weights), scale_error),
            Moments(as_weighed(weights), scale_error),
            Draws(weights, scale_error),
        )

    def estimate(self, band: Band, count: int, promised_grams: int) -> Estimate | None:
        smoothed = self.smoothed.tray(band, count, promised_grams)
        if smoothed is None:
            return None

        weighed = self.weighed.tray(band, count, promised_grams)
        excess, _ = smoothed

        # A light tray counts as giving away nothing. It doesn't make up for a heavy one.
        surplus = excess.mean * (1 - excess.cdf(0)) + excess.variance * excess.pdf(0)
        return Estimate(
            share=self.billionths_below[band.below] - self.billionths_below[band.from_],
            smoothed_risk=bell_curve_risk(*smoothed),
            as_weighed_risk=bell_curve_risk(*weighed) if weighed else None,
            runt_risk=self.draws.runt_risk(band, count, promised_grams),
            surplus_mg=round(surplus * 1000),
        )
