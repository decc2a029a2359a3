// Checks that the names in the operator's files are made safe wherever they're printed.
import ./helpers { daily, first_round, load_rows, report_on, section }

test "a name in a caution can't send control codes to the terminal" {
  site = load_rows(
    ["Borewell,well,14.00,", "South\u{1b},zone,,", "C,building,,"],
    ["well,Borewell,South\u{1b},2", "c\u{1b},South\u{1b},C,2"],
    [daily("well", [0, 1000]), daily("c\u{1b}", [0, 0])],
  )
  text = report_on(site)
  expect text.contains("in South\u{fffd}, check meter c\u{fffd}.") and not text.contains("\u{1b}")
}

test "a supplier's name can't send control codes to the terminal" {
  site = load_rows(["V\u{1b},tanker,,3", "Sump,zone,,"], [], [], ["1,2026-12-02,V\u{1b},Sump,0,0"])
  text = report_on(site, first_round, first_round.plus(48h), with_suppliers: true)
  expect section(text, "SUPPLIERS")[1..] == ["V\u{fffd} 1 0 0.00 - -", "Total 1 0 0.00 - -"]
}

test "a name loses its invisible direction marks in a table, a caution and a warning alike" {
  site = load_rows(
    ["Borewell,well,14.00,", "So\u{200e}uth,zone,,", "C,building,,"],
    ["well,Borewell,So\u{200e}uth,2", "c\u{200f}\u{1b}1,So\u{200e}uth,C,2"],
    [daily("well", [0, 1000]), daily("c\u{200f}\u{1b}1", [0, 0])],
  )
  text = report_on(site)
  expect section(text, "LOSSES")[1..] == [
    "1 South 1,000 20 980 14.00",
    "Before digging in South, check meter c\u{fffd}1."
      + " It didn't move from 2026-12-01 08:00 to 2026-12-02 08:00.",
  ]
  expect section(text, "WARNINGS")
    == ["Meter c\u{fffd}1 didn't move. If it's stuck, record that it failed."]
}
