fn rewritten(text: Str) -> Text { read(text).to_csv() }

test "the program's columns are tidied and come first, and the collector's stay as typed" {
  expect rewritten(
    " Note ,BACK, Stock,note,front\r\n\"a \"\"b\"\",\r\nc\", b ,S1, =1 ,f\r\n,,,,\r\n"
  ) == "stock,front,back, Note ,note\nS1,f,b,\"a \"\"b\"\",\r\nc\", =1 \n"
}

test "a heading is kept even if no row has a cell for it" {
  expect rewritten("stock,front,back,Price\n") == "stock,front,back,Price\n"
  expect rewritten("stock,front,back,Price\nS1,f,b\n") == "stock,front,back,Price\nS1,f,b,\n"
}

test "a blank file has no cards" {
  expect rewritten(each("", " \n", "\u{feff}")) == "stock,front,back\n"
}

fn complaint(text: Str) -> Text {
  _ = read(text) catch mistake { return "{mistake}" }
  "accepted"
}

test "a file that can't be read without guessing is refused" {
  expect complaint(
    each("stock,front,back,Price\nS1,f,b,4,50\n", "stock,Price,front,back\nS1,f,b\n")
  ) == "filed.csv: a row has a different number of cells than the header, on line 2"
  expect complaint("stock,front,back,Back\n")
    == "filed.csv: two columns have the same name, on line 1"
  expect complaint("S1,f,b\n") == `filed.csv: its first line has to name the column "stock"`
  expect complaint("stock,front,back,Price\nS1,f,b,\"4\n").starts_with("filed.csv: a quote")
}
