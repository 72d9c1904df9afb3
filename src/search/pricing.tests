const profile_text = "w \\lx\nexample*\n text \\xv\n english \\xe\n note? \\nt\nother*\n text \\xv"
const text: SlotId = 3
const english: SlotId = 4
const note: SlotId = 5
const other_text: SlotId = 7

fn bill_of(prices: Prices, passed: [SlotId], strays: [SlotId]) -> Bill {
  var bill = Bill(prices)
  for slot in passed { bill.add_passing(prices, slot) }
  for slot in strays { bill.add_stray(prices, [slot]) }
  bill
}

test "a stray and its slot share one repair, and slots with the same markers share a price" {
  halves = Prices.halves(profile.parse(profile_text))
  prices = halves.raising([bill_of(halves, [text], [])], whole_repair) else panic("it can rise")
  expect [text, other_text, english, note].map(slot => prices.of_passing(slot))
    == [whole_repair, whole_repair, whole_repair / 2, 0]
  for slot in [text, english, note] {
    expect prices.of_passing(slot) + prices.of_stray([slot]) == whole_repair
  }
}

// These two bills only both come to 300 repairs if the two prices add up to a whole one.
test "prices are found on a narrow ridge between two bills, but not above it" {
  halves = Prices.halves(profile.parse(profile_text))
  start =
    halves.raising([bill_of(halves, [text], [])], whole_repair * 9 / 10) else panic("it can rise")
  both = List.filled_by(600, at => if at % 2 == 0 { text } else { english })
  bills = [bill_of(start, both, []), bill_of(start, [], both)]
  found = start.raising(bills, 300 * whole_repair - whole_repair / 8) else panic("there are some")
  expect (found.of_passing(text) + found.of_passing(english) - whole_repair).abs()
    < whole_repair / 1000
  expect start.raising(bills, 301 * whole_repair) is none
}
