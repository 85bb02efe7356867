import ./samples { home }

fn on(street: Line) -> Address { Address { ..home(), street } }
fn at_code(postal_code: PostalCode) -> Address { Address { ..home(), postal_code } }

test "an address is the same place however it's typed" {
  expect on("1 Elm St, Apt. 4").is_same_place(on("  1  ELM st apt 4 "))
  expect on("5 Rue de l'\u{c9}glise").is_same_place(on("5\u{a0}rue de l'e\u{301}glise"))
  expect at_code("SW1A 1AA").is_same_place(at_code("sw1a1aa"))
  expect at_code("100-0001").is_same_place(at_code("1000001"))
}

test "a difference in any part is another place" {
  expect not on("1 23rd St").is_same_place(on("12 3rd St"))
  expect not on("1-23 Elm St").is_same_place(on("12-3 Elm St"))
  expect not on("1 Elm St").is_same_place(on("1 Elm St Apt 4"))
  expect not home().is_same_place(at_code(each("62702", "")))
  expect not home().is_same_place(Address { ..home(), city: "Shelbyville" })
  expect not home().is_same_place(Address { ..home(), country: "CA" })
}

test "any address is the same place as itself" (address: Address) {
  expect address.is_same_place(address)
}
