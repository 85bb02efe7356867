// Postal addresses.
import json { Json }

pub type Line = Text where not it.is_blank() and it.size <= 200, "must have 1 to 200 bytes of text"
pub type PostalCode = Text where it.size <= 20

pub type Country = Text
  where it.size == 2 and it.bytes.all(letter => letter is 'A'..='Z'), "must be two capital letters"

// Some countries have no postal codes.
pub data Address { street: Line, city: Line, postal_code: PostalCode = "", country: Country }
pub Address is Json
