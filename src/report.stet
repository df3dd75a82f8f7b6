// Words the advice for the packhouse. The advice works out every figure, and this shows them.
import unicode
import ./advice { Advice, SizeAdvice }
import ./crop { whole_crop }
import ./grader { Setting }
import ./names { Name }
import ./pricing { Yield }
import ./survey { Reason }

pub fn write(advice: Advice) -> Text {
  // If there are packs of fewer than 10 fruit, the report ends by naming just those, in order.
  claim if advice.sizes.any(advised => advised.size.count < 10) {
    small = advice.sizes.filter(advised => advised.size.count < 10)
    result.ends_with(check_weigh(small.map(advised => advised.size.name)))
  }

  tables = [settings(advice), packout(advice), contracts(advice), skipped(advice)]
  tables.filter(each => not each.is_empty()).join("\n") + "\n" + footnotes(advice)
}

fn settings(advice: Advice) -> Text {
  var rows: List<List<Text>> = [["Scale reading", "Goes to"]]
  for setting in advice.settings() {
    rows.push(match setting.outlet {
      :rejects => [readings(setting), "rejects"]
      :size(i) => [readings(setting), "size {advice.sizes[i].size.name}"] + mark(advice.sizes[i])
    })
  }

  "GRADER SETTINGS\n{unicode.format_table(rows, [])}"
}

fn readings(setting: Setting) -> Text {
  match (setting.from, setting.below) {
    (some(from), some(below)) => "{from} to under {below} g"
    (none, some(below)) => "under {below} g"
    (some(from), none) => "{from} g and over"
    (none, none) => "any weight"
  }
}

// The last cell of a size's row, if it needs one.
fn mark(advised: SizeAdvice) -> List<Text> {
  if advised.is_uncertain { ["uncertain"] } else { [] }
}

fn yield_row(label: Str, expected: Yield) -> List<Text> {
  Yield { share, trays, value, surplus_kg } = expected
  [label, percent(share), trays.to_fixed(1), value.to_fixed(2), surplus_kg.to_fixed(1)]
}

fn percent(share: Int) -> Text { "{(100.0 * F64(share) / F64(whole_crop)).to_fixed(1)}%" }

fn packout(advice: Advice) -> Text {
  var rows: List<List<Text>> = [
    ["Size", "Fruit", "Trays", "Value", "Surplus kg", "g/tray", "Light", "Sampled"],
  ]

  for advised in advice.sizes {
    :pack(_, estimate) = advised.verdict else continue
    details: List<Text> = [
      (F64(estimate.surplus_mg) / 1000.0).to_fixed(0),
      "{estimate.light_risk()}%",
      "{advised.sampled}",
    ]

    rows.push(yield_row(advised.size.name, advised.expected(advice.lot)) + details + mark(advised))
  }

  rows.push(yield_row("Packed", advice.packed()))
  rows.push(["Rejects", percent(advice.rejected_share())])
  "EXPECTED FROM {advice.lot.with_commas()} FRUIT\n{figures_table(rows)}"
}

// The first row has the headings.
fn figures_table(rows: [List<Text>]) -> Text {
  alignments = [unicode.Align.left] + List.filled(rows[0].size - 1, unicode.Align.right)
  unicode.format_table(rows, alignments)
}

fn contracts(advice: Advice) -> Text {
  if advice.sizes.all(advised => advised.size.contract is none) { return "" }

  var rows: List<List<Text>> = [["Size", "Min", "Max", "Whole trays", "Short", "Extra", "Possible"]]
  for advised in advice.sizes {
    contract = advised.size.contract else continue
    cells: List<Text> = [
      advised.size.name,
      "{contract.min_trays}",
      if contract.max_trays is some(most) { "{most}" } else { "-" },
      "{advised.whole_trays}",
      "{advised.shortfall()}",
      "{advised.extra_trays()}",
      "{advised.possible_trays}",
    ]

    rows.push(cells + mark(advised))
  }

  cost = advice.cost_of_minimums().to_fixed(2)
  "CONTRACTS\n{figures_table(rows)}The minimums cost {cost} in value.\n{shortfall_warnings(advice)}"
}

fn shortfall_warnings(advice: Advice) -> Text {
  var text = ""
  for advised in advice.sizes {
    if not advised.may_fall_short() { continue }
    text += "Size {advised.size.name} may fall short: its sampled fruit suggest "
    text += "{advised.sampled_trays} of the {advised.size.owed()} trays owed.\n"
  }

  text
}

fn skipped(advice: Advice) -> Text {
  var rows = List<List<Text>>()
  for advised in advice.sizes {
    :skip(reason) = advised.verdict else continue
    cells: List<Text> = ["size {advised.size.name}", explain(reason)]
    rows.push(cells + mark(advised))
  }

  if rows.is_empty() { "" } else { "NOT RECOMMENDED\n{unicode.format_table(rows, [])}" }
}

fn explain(reason: Reason) -> Text {
  match reason {
    :no_fruit => "no fruit is expected in its range"
    :no_fruit_on_step => "the grader's steps leave it no band with fruit"
    :too_risky(least) => "at best, {least}% of its trays would be light"
    :others_earn_more => "it would add no earnings in its place in the order"
    :gives_way => "it gives way to the contracts"
  }
}

fn footnotes(advice: Advice) -> Text {
  var text =
    "Light is the estimated share of light trays. The limit is {advice.policy.max_risk}%.\n"
  if advice.sizes.any(advised => advised.is_uncertain) {
    text += "An uncertain size has fewer than {advice.policy.min_sampled} sampled fruit. "
    text += "Weigh more before relying on it.\n"
  }

  if advice.sizes.any(advised => advised.verdict is :skip(:others_earn_more)) {
    order = advice.sizes.map(advised => advised.size.name).join(", ")
    text += "From light to heavy, the sizes are kept in this order: {order}.\n"
  }

  text + small_pack_warning(advice)
}

// Fewer fruit than this don't add up to the bell curve that a risk is estimated from.
const least_reliable_count = 10

fn small_pack_warning(advice: Advice) -> Text {
  claim result.is_empty() == advice.sizes.all(advised => advised.size.count >= 10)

  small = advice.sizes.filter(advised => advised.size.count < least_reliable_count)
  if small.is_empty() { "" } else { check_weigh(small.map(advised => advised.size.name)) }
}

fn check_weigh(names: [Name]) -> Text {
  "The risk is only rough for packs of fewer than {least_reliable_count} fruit, "
    + "so check-weigh these: {names.join(", ")}.\n"
}
