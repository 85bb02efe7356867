// The kinds of evidence.

pub type Kind =
  | shipment
  | delivery_confirmation
  | signed_receipt
  | carrier_statement
  | usage_log
  | correspondence
  | card_statement
  | address_verification
  | cardholder_authentication
  | invoice
  | prior_purchase
  | separate_order
  | lost_card_report
  | police_report
