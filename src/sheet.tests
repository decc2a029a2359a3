data Pump { name: Text, hours: u8 }
Pump is csv.Csv

fn outcome(text: Str) -> Text {
  var seen = List<Text>()
  each_row<Pump>("pumps.csv", text, pump => {
    if pump.hours > 24 { fail BadRow { message: "a day has 24 hours" } }
    seen.push("{pump.name}={pump.hours}")
  }) catch mistake {
    return "{mistake}"
  }

  seen.join(" ")
}

test "a spreadsheet's export is read, with its spaces, extra columns and empty rows" {
  expect outcome("\u{feff}Hours, Name ,note\r\n3, east ,new\r\n,,\r\n4,west,\r\n")
    == "east=3 west=4"
}

test "a mistake names its file and line" {
  expect outcome("name,hour\n") == "pumps.csv: there's no column called hours"
  expect outcome("") == "pumps.csv: there's no column called name"
  expect outcome("name,hours\na,1\nb,25\n") == "pumps.csv, line 3: a day has 24 hours"
  expect outcome("name,hours\na,x\n") == "pumps.csv, line 2: hours: must be a whole number"
  expect outcome("name,hours\n\"a,1\n") == "pumps.csv, line 2: a quote isn't closed"
}
