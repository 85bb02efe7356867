// Amounts of money. Each is a whole number of its currency's smallest unit, such as cents.

import server/store

pub const max_amount = 1_000_000_000_000

pub type Amount = Int where 1 <= it <= max_amount
pub type AmountOrZero = Int where 0 <= it <= max_amount

pub type Currency = Text
  where it.size == 3 and it.bytes.all(letter => letter is 'A'..='Z'),
    "must be three capital letters"

// Where a disputed amount stands. `won` and `lost` are from the customer's side.
pub type Parts {
  pub readonly disputed: Amount,
  pub readonly conceded: AmountOrZero = 0,
  pub readonly won: AmountOrZero = 0,
  pub readonly lost: AmountOrZero = 0,
  pub readonly open: AmountOrZero,
  pub readonly refunded: AmountOrZero = 0,  // how much of `conceded` refunds have already paid
}
  claim @conceded + @won + @lost + @open == @disputed
  claim @refunded <= @conceded

pub Parts is store.Row

pub fn Parts.new(disputed: Amount) -> Parts { Parts { disputed, open: disputed } }

// What the customer has been conceded or has won, and no refund has paid.
pub fn Parts.owed(self) -> Int { @conceded + @won - @refunded }

pub fn Parts.concede(edit self, amount: Amount) {
  require amount <= @open

  @open -= amount
  @conceded += amount
}

pub fn Parts.refund(edit self, amount: Amount) {
  require amount <= @open

  @concede(amount)
  @refunded += amount
}

// Gives this much of the open part to the customer, and the rest of it to the merchant.
pub fn Parts.settle(edit self, to_customer: AmountOrZero) {
  require to_customer <= @open

  @won += to_customer
  @lost += @open - to_customer
  @open = 0
}
