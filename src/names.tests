// Checks that the names in the operator's files are made safe wherever they're printed.
import ./helpers { daily, first_round, load_rows, report_on, section }

test "a name in a caution can't send control codes to the terminal" {
  site = load_rows(
    ["Borewell,well,14.00,", "South\u{1b},zone,,", "C,building,,"],
    ["well,Borewell,South\u{1b},2", "c\u{1b},South\u{1b},C,2"],
    [daily("well", [0, 1000]), daily("c\u{1b}", [0, 0])],
  )
  text = report_on(site)
  expect text.contains("in South\u{fffd}, check meter c\u{fffd}.") and not text.contains("\u{1b}")
}

test "a supplier's name can't send control codes to the terminal" {
  site = load_rows(["V\u{1b},tanker,,3", "Sump,zone,,"], [], [], ["1,2026-12-02,V\u{1b},Sump,0,0"])
  text = report_on(site, first_round, first_round.plus(48h), with_suppliers: true)
  expect section(text, "SUPPLIERS")[1..] == ["V\u{fffd} 1 0 0.00 - -", "Total 1 0 0.00 - -"]
}
