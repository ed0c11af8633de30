data Pet { name: Text, legs: Int }
Pet is csv.Csv

test "a spreadsheet's mark, capitals, spaces, extra columns and blank rows are accepted" {
  expect read<Pet>("pets.csv", "\u{feff}Legs, Name,age\r\n,,\r\n4, Rex ,9\r\n")
    == [Row { origin: "pets.csv line 3", cells: Pet { name: "Rex", legs: 4 } }]
}

fn complaint(text: Str) -> Text {
  _ = read<Pet>("pets.csv", text) catch mistake { return "{mistake}" }
  "accepted"
}

test "a mistake says where it is" {
  expect complaint("name,legs\nRex,four\n") == "pets.csv: legs: must be a whole number, on line 2"
}

test "a row isn't lost by being taken for the header" {
  expect complaint("Rex,4\n") == "pets.csv: its first line has to name the column \"name\""
}

test "a column that's named twice, in different cases, is blamed on its file" {
  expect complaint("name,legs,Name\nRex,4,Rex\n")
    == "pets.csv: two columns have the same name, on line 1"
}
