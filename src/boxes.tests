const heading = "crop,image,x,y,width,height\n"

test "the columns are found by name, and others are ignored" {
  image = Image { batch: "old-box", side: :back, scan: 2.5 }
  origin = "boxes.csv line 2"
  expect read("Angle,height,width,Y,x,image,crop\n0.3,4,3,1000000,0,old-box-Back-002.5.png,b1\n")
    == [CropBox { crop: "b1", image, x: 0, y: 1_000_000, width: 3, height: 4, origin }]
}

fn parts_of(name: Str) -> Text? {
  parse_image(name).map(image => "{image.batch}|{image.side.name}|{image.scan}")
}

test parts_of {
  "box-FRONT-1.jp2"          => "box|front|1.000"
  "box-front-010.125.tar.gz" => "box|front|10.125"
  "box-front-1.e3.png"       => "box|front|1.000"
  "box-back-0.png-large"     => "box|back|0.000"
  "v1.2 Böx-back-3.écran"    => "v1.2 Böx|back|3.000"
  "a-front-1.png-back-2.png" => "a-front-1.png|back|2.000"
}

test "an image's name needs all four parts" {
  name = each(
    "",
    "front-1.png",
    "-front-1.png",
    "box-1.png",
    "box-top-1.png",
    "box-front-.png",
    "box-front-1",
    "box-front-1.",
    "box-front-1.5",
    "box-front-1.3gp",
    "box-front-1a.png",
    "box-front-1..png",
    "box-front-1.2.3.png",
    "box-front-1.2345.png",
    "box-front-1e3.png",
    "box-front--1.png",
    "box-front-+1.png",
    "box-front-png",
    "box-front-99999999999999999999.png",
  )
  expect parts_of(name) is none
}

fn complaint(rows: Str) -> Text {
  _ = read("{heading}f1,box-front-1.png,0,0,5,7\n{rows}\n") catch mistake { return "{mistake}" }
  "accepted"
}

test "a crop can't be there twice, in any case" {
  crop = each("f1", "F1")
  expect complaint("{crop},tin-back-2.png,0,0,5,7")
    == "boxes.csv line 3: {crop} is also on boxes.csv line 2"
}

test "a scan can't have two images" {
  name = each("box-front-01.png", "box-front-1.0.png", "box-front-1.jpg", "box-Front-1.png")
  expect complaint("f2,{name},0,0,5,7")
    == "boxes.csv line 3: {name} and box-front-1.png are two images for one scan"
  other = each("box-front-1.png", "box-back-1.png", "box-front-1.5.png", "tin-front-1.png")
  expect complaint("f2,{other},0,0,5,7") == "accepted"
}

test "a wrong name or number is blamed on its line" {
  expect complaint("f2,scan.png,0,0,5,7")
    == `boxes.csv line 3: "scan.png" isn't a name like box-front-1.png`
  expect complaint("f2,box-front-1.png,{each("-1", "1000001")},0,5,7")
    == "boxes.csv: x: has to be from 0 to a million, on line 3"
  expect complaint("f2,box-front-1.png,0,0,5,{each("7.5", "tall")}")
    == "boxes.csv: height: must be a whole number, on line 3"
}
