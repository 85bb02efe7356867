import unicode
import ./samples { home }

fn on(street: Line) -> Address { Address { ..home(), street } }
fn at_code(postal_code: PostalCode) -> Address { Address { ..home(), postal_code } }

test "an address is the same place however it's typed" {
  expect on("1 Elm St, Apt. 4").is_same_place(on("  1  ELM st apt 4 "))
  expect on("5 Rue de l'\u{c9}glise").is_same_place(on("5\u{a0}rue de l'e\u{301}glise"))
  expect at_code("SW1A 1AA").is_same_place(at_code("sw1a1aa"))
  expect at_code("100-0001").is_same_place(at_code("1000001"))
}

test "a Turkish address is the same place in capitals" {
  (typed, on_label) = each(("Işık Sokak 5", "IŞIK SOKAK 5"), ("Şişli Cd. 5", "ŞİŞLİ CD. 5"))
  expect on(typed).is_same_place(on(on_label))
}

test "a difference in any part is another place" {
  expect not on("1 23rd St").is_same_place(on("12 3rd St"))
  expect not on("1-23 Elm St").is_same_place(on("12-3 Elm St"))
  expect not on("1 Elm St").is_same_place(on("1 Elm St Apt 4"))
  expect not home().is_same_place(at_code(each("62702", "")))
  expect not home().is_same_place(Address { ..home(), city: "Shelbyville" })
  expect not home().is_same_place(Address { ..home(), country: "CA" })
}

test "any address is the same place as itself" (address: Address) {
  expect address.is_same_place(address)
}

// Turkish and Azerbaijani pair i with İ, and ı with I.
fn in_capitals(text: Str) -> List<Text> {
  [unicode.upper(text), unicode.upper(text.replace("i", "İ"))]
}

test "every letter of every script matches its capital" {
  var unmatched = List<Text>()
  for code in 0..0x20000 {
    letter = Char.of(u32(code)) else continue
    if not unicode.is_lower(letter) { continue }
    for capital in in_capitals("{letter}") {
      if not on("1 {letter}").is_same_place(on("1 {capital}")) {
        unmatched.push("{letter} {capital}")
      }
    }
  }

  expect unmatched == []
}

// ## Against a slow model

// What an address is typed with. Some of these differ only as a careless comparison would miss.
table Stroke  | typed: Str | reads_as: Str {
  zero        | "0"        | "0"
  one         | "1"        | "1"
  two         | "2"        | "2"
  small_e     | "e"        | "e"
  capital_e   | "E"        | "e"
  small_acute | "\u{e9}"   | "\u{e9}"
  split_acute | "E\u{301}" | "\u{e9}"
  small_i     | "i"        | "i"
  capital_i   | "I"        | "i"
  dotless_i   | "\u{131}"  | "i"
  dotted_i    | "\u{130}"  | "i"
  east        | "\u{6771}" | "\u{6771}"
  west        | "\u{897f}" | "\u{897f}"
  hyphen      | "-"        | "-"
  slash       | "/"        | "/"
  hash        | "#"        | "#"
  space       | " "        | " "
  hard_space  | "\u{a0}"   | " "
  comma       | ","        | " "
  period      | "."        | " "
}

type Field = street | city | postal_code

// The words that a person would read. A postal code is one word, and its hyphens don't count.
fn read_out(field: Field, strokes: [Stroke]) -> List<Text> {
  var words: List<Text> = [""]
  for stroke in strokes {
    if field == :postal_code and stroke.reads_as is " " | "-" { continue }
    if stroke.reads_as == " " { words.push("") } else { words[words.size - 1].add(stroke.reads_as) }
  }

  words.filter(word => not word.is_empty())
}

fn home_with(field: Field, text: Str) -> Address {
  match field {
    :street => on(text)
    :city => Address { ..home(), city: text }
    :postal_code => at_code(text)
  }
}

// Both begin with a 1, since a line can't be blank.
fn expect_model_agrees(field: Field, first: [Stroke], second: [Stroke]) {
  (a, b) = ([Stroke.one] + first, [Stroke.one] + second)
  address_of_a = home_with(field, a.map(stroke => stroke.typed).join(""))
  address_of_b = home_with(field, b.map(stroke => stroke.typed).join(""))
  expect address_of_a.is_same_place(address_of_b) == (read_out(field, a) == read_out(field, b))
}

type Strokes = List<Stroke> where it.size <= 5  // so that any of them fits in a postal code

// Two random addresses are nearly always far apart, so this tries each one's near misses.
test "a stroke that's added, replaced or moved matters just when the model says so" (
  strokes: Strokes,
) {
  for field in Field.all {
    for at in 0..=strokes.size {
      for stroke in Stroke.all {
        expect_model_agrees(field, strokes, strokes[..at] + [stroke] + strokes[at..])
        if at < strokes.size {
          expect_model_agrees(field, strokes, strokes[..at] + [stroke] + strokes[at + 1..])
        }
      }

      expect_model_agrees(field, strokes, strokes[at..] + strokes[..at])
    }
  }
}

test "no two letters or digits are taken for each other" {
  field = each(Field.all)
  symbols = "0123456789abcdefghijklmnopqrstuvwxyz".char_list()
  for a in symbols {
    for b in symbols {
      expect home_with(field, "1{a}").is_same_place(home_with(field, "1{b}")) == (a == b)
    }
  }
}

test "every position counts, even in the longest address" {
  (field, size) = each((Field.street, 200), (Field.city, 200), (Field.postal_code, 20))
  longest = home_with(field, "7".repeat(size))
  for at in 0..size {
    changed = "7".repeat(at) + "8" + "7".repeat(size - at - 1)
    expect not longest.is_same_place(home_with(field, changed))
    expect not longest.is_same_place(home_with(field, "7".repeat(max(at, 1))))
  }
}

test "neighbors and fields that run together are other places" {
  (a, b) = each(
    ("1 Elm St", "1 Elm Ave"),
    ("1 N Elm St", "1 S Elm St"),
    ("1 Elm St Apt 4", "4 Elm St Apt 1"),
    ("11 Elm St", "1 1 Elm St"),
    ("1 Elm St Apt 1", "1 Elm St Apt"),
    ("1.5 Elm St", "15 Elm St"),
  )

  expect not on(a).is_same_place(on(b)) and not on(b).is_same_place(on(a))
  expect not home().is_same_place(Address { ..home(), street: "1 Elm", city: "St Springfield" })
}

// ## As a carrier prints it

// Each row is the ways to write one word of a street. No two rows are the same word, however close.
const street_words: List<List<Text>> = [
  ["Street", "St"],
  ["Avenue", "Ave"],
  ["Road", "Rd"],
  ["Drive", "Dr"],
  ["Boulevard", "Blvd"],
  ["Lane", "Ln"],
  ["Court", "Ct"],
  ["Apartment", "Apt"],
  ["Suite", "Ste"],
  ["North", "N"],
  ["South", "S"],
  ["East", "E"],
  ["West", "W"],
  ["P.O.", "P O", "PO"],
  ["Streeter"],
  ["Ster"],
  ["Str"],
  ["Saint"],
  ["Str\u{e9}et"],
  ["Av"],
  ["Place"],
  ["Pl"],
  ["Unit"],
  ["Northeast"],
  ["NE"],
  ["North-East"],
  ["N-E"],
  ["Eastwood"],
  ["Ewood"],
  ["POB"],
  ["P-O"],
  ["Elm"],
  ["1"],
  ["2"],
  ["12"],
  ["1st"],
  ["1street"],
  ["12E"],
  ["12East"],
]

test "two words of a street match just if they're listed together, and in a city they never do" {
  for row, spellings in street_words {
    for other_row, others in street_words {
      for a in spellings {
        for b in others {
          expect on("1 {a} 2").is_same_place(on("1 {unicode.upper(b)}. 2")) == (row == other_row)
        }
      }
    }

    if spellings.size > 1 {
      (first, last) = (spellings[0], spellings[spellings.size - 1])
      expect not home_with(:city, first).is_same_place(home_with(:city, last))
    }
  }
}

data Word { row: u8, spelling: u8 }

fn Word.spellings(self) -> [Text] { street_words[Int(@row) % street_words.size] }

fn street_of(words: [Word]) -> Address {
  on(
    "1 " + words.map(word => word.spellings()[Int(word.spelling) % word.spellings().size]).join(" ")
  )
}

type Words = List<Word> where it.size <= 8

test "a street is the same however its words are spelled, and another if one differs" (
  words: Words,
  other: Word,
) {
  street = street_of(words)
  respelled = words.map(word => Word { ..word, spelling: other.spelling })
  expect street.is_same_place(street_of(respelled))

  for at in 0..words.size {
    replaced = street_of(words[..at] + [other] + words[at + 1..])
    expect street.is_same_place(replaced) == (words[at].spellings() == other.spellings())
    expect not street.is_same_place(street_of(words[..at] + words[at + 1..]))
  }
}

test "PO is the same as P O, even among other Ps and Os" {
  (a, b) = each(("P. O. Box 7", "p,o box 7"), ("1 P P O O", "1 p.p.o.o"), ("1 P PO O", "1 p.p.o.o"))
  expect on(a).is_same_place(on(b))
}

type Digit = Int where 0 <= it <= 9

test "only a US postal code of nine digits is compared by its first five" (digits: [Digit; 12]) {
  all = digits[..].map(digit => "{digit}").join("")
  for country in ["US", "IR"] {
    here = Address { ..home(), country }
    for size in 6..=12 {
      long = Address { ..here, postal_code: all[..5] + "-" + all[5..size] }
      is_cut = country == "US" and size == 9
      expect long.is_same_place(Address { ..here, postal_code: all[..size] })
      expect long.is_same_place(Address { ..here, postal_code: all[..5] }) == is_cut
      for at in 0..size {
        postal_code = all[..at] + "{(digits[at] + 1) % 10}" + all[at + 1..size]
        expect long.is_same_place(Address { ..here, postal_code }) == (is_cut and at >= 5)
      }
    }
  }
}

test "nine characters that aren't all digits are compared whole" {
  expect not home().is_same_place(at_code(each("62701-123A", "62701-\u{661}\u{662}", "62701/123")))
  expect not at_code("6270A").is_same_place(at_code("6270A-1234"))
}
