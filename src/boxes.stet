// Reads the cropper's record of where it cut each picture.
import csv
import unicode
import ./jobs
import ./sheets { ScanNumber, Side }
import ./tables { Mistake }

pub const file = "boxes.csv"

pub type Pixels = Int where 0 <= it <= 1_000_000, "has to be from 0 to a million"

data BoxRow { crop: Text, image: Text, x: Pixels, y: Pixels, width: Pixels, height: Pixels }
BoxRow is csv.Csv

// One of a job's scans.
pub data Image { batch: Text, side: Side, scan: ScanNumber }

// `x` and `y` are the top left corner, and `origin` says where the box was written down.
pub data CropBox {
  crop: Text,
  image: Image,
  x: Pixels,
  y: Pixels,
  width: Pixels,
  height: Pixels,
  origin: Text = "",
}

pub fn read(text: Str) -> List<CropBox> fails Mistake {
  var found = List<CropBox>(), crops = Map<Text, Text>(), image_names = Map<Image, Text>()
  for row in tables.read<BoxRow>(file, text) {
    origin = row.origin
    BoxRow { crop, image: name, x, y, width, height } = row.cells
    jobs.refuse_duplicate(edit crops, crop, origin)
    image = parse_image(name)
      else fail Mistake { origin, message: "\"{name}\" isn't a name like box-front-1.png" }
    first_name = image_names.get_or_insert(image, name)
    if first_name != name {
      fail Mistake { origin, message: "{name} and {first_name} are two images for one scan" }
    }

    found.push(CropBox { crop, image, x, y, width, height, origin })
  }

  found
}

// Both the batch and the ending may have hyphens of their own.
fn parse_image(name: Str) -> Image? {
  parts = name.split('-').list()
  for at in reverse 2..parts.size {
    side = Side.from_name(parts[at - 1].lower_ascii()) else continue
    scan = number_before_ending(parts[at]) else continue
    batch = parts[..at - 1].join("-")
    if not batch.is_empty() { return Image { batch, side, scan } }
  }

  none
}

// Finds the 2.5 in "002.5.png".
fn number_before_ending(text: Str) -> ScanNumber? {
  parts = text.split('.').list()
  ending = try parts.find_where(part => not is_digits(part))
  if not unicode.is_letter(try parts[ending].chars.first()) { return none }
  ScanNumber.read(parts[..ending].join("."))
}

fn is_digits(text: Str) -> Bool {
  not text.is_empty() and text.bytes.all(byte => byte.is_digit())
}
