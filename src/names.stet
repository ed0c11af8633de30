// The rules for the names that become paths.

// The word for a side that wasn't scanned, in a known pair.
pub const no_scan = "none"

const longest_file_name = 255
const longest_extension = 16

// A stock number is the name of its listing's folder.
pub fn is_stock_number(name: Str) -> Bool { is_file_name(name) and not name.starts_with(".") }

// A crop is a path below the crops folder.
pub fn is_crop(name: Str) -> Bool {
  name != no_scan and name.split('/').all(part => is_file_name(part))
}

fn is_file_name(name: Str) -> Bool {
  1 <= name.size <= longest_file_name
    and name != "."
    and name != ".."
    and name.chars.all(c => c != '/' and c != '\\' and not c.is_unsafe_to_print())
}

// Returns the end of a crop's name that says what kind of picture it is, such as ".jpg", or "".
pub fn extension(crop: Str) -> Text {
  (_, some(ending)) = crop.cut_last('.') else return ""
  is_plain = ending.bytes.all(byte => byte.is_letter() or byte.is_digit())
  if is_plain and 1 <= ending.size <= longest_extension { ".{ending}" } else { "" }
}

const document_extensions: List<Text> = [
  ".txt", ".md", ".rtf", ".doc", ".docx", ".odt", ".pages", ".html", ".csv", ".json", ".xmp",
]

// Whether a file with this name could be taken for a listing's front or back. A crop may have any
// ending, so only those of documents are ruled out.
pub fn is_front_or_back(name: Str) -> Bool {
  lower = name.lower_ascii()
  ending = extension(lower)
  (lower == "front{ending}" or lower == "back{ending}") and not document_extensions.has(ending)
}

expect ["A-001", "7", "Böx 2 #4"].all(name => is_stock_number(name))
expect not ["", ".", "..", ".a", "a/b", "a\\b", "a\nb"].any(name => is_stock_number(name))
expect not is_stock_number("a".repeat(256))
expect ["17.jpg", "17", "box/fronts/17.png"].all(name => is_crop(name))
expect not ["", "none", "/etc/a", "../a", "a//b", "./a", "a/"].any(name => is_crop(name))
expect ["a.b.JPG", "17", "v1.2/17", "a."].map(crop => extension(crop)) == [".JPG", "", "", ""]
expect ["front", "back.jpg", "Front.PNG", "BACK.17"].all(name => is_front_or_back(name))

expect not ["front.TXT", "front-2.jpg", "back.edge.jpg", "fronts", "my back.jpg", ".jpg", ""].any(
  name => is_front_or_back(name)
)
