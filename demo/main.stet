// Ranks some shops by how many of their sales are returned, lists those with too few sales to rank,
// compares each with the whole country, and explains a tiny one's estimate.

import steady { Counts, Estimate, Tree, Verdict }
import unicode

data Shop { region: Str, name: Str, returns: Int, sales: Int }

const shops = [
  Shop { region: "North", name: "Leeds", returns: 228, sales: 4100 },
  Shop { region: "North", name: "York", returns: 141, sales: 1900 },
  Shop { region: "North", name: "Hull", returns: 52, sales: 1150 },
  Shop { region: "North", name: "Whitby", returns: 1, sales: 2 },
  Shop { region: "South", name: "Brighton", returns: 395, sales: 3300 },
  Shop { region: "South", name: "Dover", returns: 70, sales: 800 },
  Shop { region: "South", name: "Rye", returns: 0, sales: 9 },
  Shop { region: "South", name: "Hove", returns: 0, sales: 0 },
]

fn main() {
  var tree = Tree<Counts>.new()
  for shop in shops {
    tree.add([shop.region, shop.name], Counts(shop.returns, shop.sales))
  }

  estimates = tree.estimate()

  country = estimates.root().value()
  print_shops("Shop", estimates.ranked(2, :highest_first), country)
  print_shops("Too little data", estimates.left_out(2), country)
  print_shares(estimates.get(["North", "Whitby"]) else panic("Whitby is one of the shops"))
}

fn print_shops(heading: Str, nodes: [Estimate<Counts>], country: F64) {
  var rows: List<List<Text>> = [
    [
      heading,
      "Returns",
      "Sales",
      "Observed",
      "Estimate",
      "95% interval",
      "Against the country's {percent(country)}",
    ],
  ]
  for shop in nodes {
    counts = shop.evidence()
    observed = shop.observed().map(percent) else "-"
    interval = shop.interval()
    rows.push([
      label(shop),
      "{counts.hits}",
      "{counts.trials}",
      observed,
      percent(shop.value()),
      "{percent(interval.low)} to {percent(interval.high).pad_start(5)}",
      describe(shop.verdict(country)),
    ])
  }

  Console.print(unicode.format_table(rows, [:left, :right, :right, :right, :right, :right, :left]))
}

table describe(verdict: Verdict) -> Str {
  :above           => "above"
  :below           => "below"
  :unclear         => "unclear"
  :too_little_data => "too little data"
}

fn print_shares(shop: Estimate<Counts>) {
  Console.print("{shop.name()}'s estimate of {percent(shop.value())} comes from:")
  for share in shop.shares(3) {
    Console.print("  {percent(F64(share.fraction)).pad_start(6)}  {label(share.source)}")
  }
}

fn label(node: Estimate<Counts>) -> Text {
  if node.level() == 0 { "the whole country" } else { node.path().join("/") }
}

fn percent(rate: F64) -> Text { "{(100.0 * rate).to_fixed(1)}%" }
