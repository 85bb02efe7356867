// Amounts of money. Each is a whole number of its currency's smallest unit, such as cents.

pub const max_amount = 1_000_000_000_000

pub type Amount = Int where 1 <= it <= max_amount

pub type Currency = Text
  where it.size == 3 and it.bytes.all(letter => letter is 'A'..='Z'),
    "must be three capital letters"
