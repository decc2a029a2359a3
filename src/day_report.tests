import ./helpers { first_round, load_rows, log, section }
import ./local_time { LocalTime }
import ./rounds

fn report_on(site: Campus, from: LocalTime? = none) -> Text {
  write(site, rounds.choose_period(site, from, none) else panic("there are two rounds"))
}

// The sump loses water before and after a day on which it's unchecked, and its meters are read at
// midnight as well as at 08:00.
fn cautions_with_slip(time: Str, to: Str, from: LocalTime? = none) -> List<Text> {
  site = load_rows(
    ["Borewell,well,14.00,", "Varthur,tanker,,3", "Sump\u{1b},zone,,", "A,building,,"],
    ["well,Borewell,Sump\u{1b},2", "a,Sump\u{1b},A,2"],
    [
      log("well", 8h, List.filled_by(13, at => some(2000 * at))),
      log("a", 8h, List.filled_by(13, at => some(1000 * at))),
      "a,2026-12-03 12:00,6500,replaced",
    ],
    ["1,{time},Varthur,{to},6000,900.00"],
  )
  lines = section(report_on(site, from), "LEAKS")
  expect lines[1].starts_with("1 Sump") and lines[2].starts_with("2 Sump")
  lines[3..]
}

test "an area with two leaks gets one caution for a slip at midnight, even outside them" {
  expect cautions_with_slip(each("2026-12-02", "2026-12-02 00:00", "2026-12-04"), "Sump\u{1b}")
    == ["Before digging in Sump\u{fffd}, check the times of its slips."]
}

test "a slip needs no caution if it's timed or elsewhere, or if days start at midnight" {
  expect cautions_with_slip("2026-12-02 00:01", "Sump\u{1b}") == []
  expect cautions_with_slip(each("2026-12-01", "2026-12-06"), "Sump\u{1b}") == []
  expect cautions_with_slip("2026-12-02", "A") == []
  expect cautions_with_slip("2026-12-03", "Sump\u{1b}", from: first_round.plus(16h)) == []
}
