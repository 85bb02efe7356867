// Postal addresses, and whether two are the same place.
import json { Json }
import unicode

pub type Line = Text where not it.is_blank() and it.size <= 200, "must have 1 to 200 bytes of text"
pub type PostalCode = Text where it.size <= 20

pub type Country = Text
  where it.size == 2 and it.bytes.all(letter => letter is 'A'..='Z'), "must be two capital letters"

// Some countries have no postal codes.
pub data Address { street: Line, city: Line, postal_code: PostalCode = "", country: Country }
pub Address is Json

// This ignores case, spacing, commas and periods, and knows what README.md lists of how carriers
// print an address. It guesses nothing else, since a wrong guess could decide a case, and an
// arbitrator can still weigh what doesn't match.
pub fn Address.is_same_place(self, other: Address) -> Bool {
  claim result == is_same_address(self, other)

  @country == other.country
    and @code_key() == other.code_key()
    and line_key(@city) == line_key(other.city)
    and street_key(@street) == street_key(other.street)
}

// Words stay apart, so that "1 23rd St" isn't "12 3rd St".
fn line_key(line: Str) -> Text { unicode.words(simplified(line)).join(" ") }

fn street_key(street: Str) -> Text {
  claim result == plain_street(street)

  unicode.words(simplified(street)).map(word => as_printed(word)).join(" ")
}

// "P.O." has become two words by now, so "PO" does too.
table as_printed(word: Str) -> Str {
  "street"    => "st"
  "avenue"    => "ave"
  "road"      => "rd"
  "drive"     => "dr"
  "boulevard" => "blvd"
  "lane"      => "ln"
  "court"     => "ct"
  "apartment" => "apt"
  "suite"     => "ste"
  "north"     => "n"
  "south"     => "s"
  "east"      => "e"
  "west"      => "w"
  "po"        => "p o"
  else        => word
}

fn simplified(line: Str) -> Text { without_case(line.replace(",", " ").replace(".", " ")) }

// I is the capital of i, but in Turkish it's the capital of ı, and İ is that of i. So all four have
// to be one letter. `name_key` turns İ into an i and a combining dot.
fn without_case(text: Str) -> Text {
  unicode.name_key(text).replace("i\u{307}", "i").replace("ı", "i")
}

// The last four digits of a ZIP+4 code only narrow down what the street already says.
fn Address.code_key(self) -> Text {
  claim result == plain_code(self)

  code = line_key(@postal_code).replace(" ", "").replace("-", "")
  is_zip_plus_4 = @country == "US" and code.size == 9 and code.bytes.all(byte => byte.is_digit())
  if is_zip_plus_4 { code.first_bytes(5) } else { code }
}

// ## Terms for the claims

// These call none of the code above, so a slip there can't change what the claims about evidence
// mean. address.tests checks the matching without the library's functions for text.
pub spec fn is_same_address(a: Address, b: Address) -> Bool {
  opaque
  a.country == b.country
    and plain_street(a.street) == plain_street(b.street)
    and plain_words(a.city).join(" ") == plain_words(b.city).join(" ")
    and plain_code(a) == plain_code(b)
}

// The words in lower case. A comma or a period ends a word.
spec fn plain_words(line: Str) -> [Str] {
  lower = unicode.name_key(line.replace(",", " ").replace(".", " "))
  unicode.words(lower.replace("i\u{307}", "i").replace("ı", "i"))
}

spec fn plain_street(street: Str) -> Text {
  plain_words(street).map(word => plain_street_word(word)).join(" ")
}

// This follows the list in README.md.
spec fn plain_street_word(word: Str) -> Str {
  match word {
    "street" | "st" => "st"
    "avenue" | "ave" => "ave"
    "road" | "rd" => "rd"
    "drive" | "dr" => "dr"
    "boulevard" | "blvd" => "blvd"
    "lane" | "ln" => "ln"
    "court" | "ct" => "ct"
    "apartment" | "apt" => "apt"
    "suite" | "ste" => "ste"
    "north" | "n" => "n"
    "south" | "s" => "s"
    "east" | "e" => "e"
    "west" | "w" => "w"
    "po" => "p o"
    else => word
  }
}

spec fn plain_code(address: Address) -> Str {
  code = plain_words(address.postal_code).join(" ").replace(" ", "").replace("-", "")
  is_nine_digits = code.size == 9 and every byte in code.bytes { '0' <= byte <= '9' }
  if address.country == "US" and is_nine_digits { code.first_bytes(5) } else { code }
}
