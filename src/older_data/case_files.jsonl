{"id":"06647ba773e00012d70f1ca4120f65b0","order":"06647ba773dc18856611e203223aa4d3","complaint":"billed_twice","original":"06647ba773d830c2b498f02f786d1bdf","opened_at":"2027-01-07T14:28:33.408Z","stage":"closed","deadline":null,"currency":"USD","disputed":10,"conceded":0,"refunded":0,"won":0,"lost":10,"open":0,"statement":"Help","purchase":{"reference":"b","customer":"m06647ba773746cdf85daa4014deaf16a","merchant":"m06647ba773a85bb299d9136804a0b667","amount":100,"currency":"USD","placed_at":"2026-11-01T09:00:00.000Z","billing_address":{"street":"1 Elm St","city":"Springfield","postal_code":"62701","country":"US"},"shipping_address":{"street":"1 Elm St","city":"Springfield","postal_code":"62701","country":"US"}},"corrected_addresses":null,"original_purchase":{"reference":"a","customer":"m06647ba773746cdf85daa4014deaf16a","merchant":"m06647ba773a85bb299d9136804a0b667","amount":90,"currency":"USD","placed_at":"2026-11-01T09:00:00.000Z","billing_address":{"street":"1 Elm St","city":"Springfield","postal_code":"62701","country":"US"},"shipping_address":{"street":"1 Elm St","city":"Springfield","postal_code":"62701","country":"US"}},"original_corrected_addresses":null,"doubts":["different_amount"],"policy":{"merchant":[{"name":"m","kinds":["invoice"]}],"customer":[{"name":"c","kinds":["card_statement"]}],"days_to_respond":365},"contest":null,"rebuttal":null,"ruling":{"basis":"withdrawn","at":"2027-01-07T14:28:33.410Z","arbitrator":null,"reason":null,"customer":{"amount":0,"lacked":[{"combination":"c","missing":["card_statement"],"flawed":[]}],"notes":[]},"merchant":{"amount":10,"lacked":[{"combination":"m","missing":["invoice"],"flawed":[]}],"notes":[]}}}
{"id":"06647ba773ebb83dec6455ee902818f5","order":"06647ba773dc18856611e203223aa4d3","complaint":"billed_twice","original":"06647ba773d830c2b498f02f786d1bdf","opened_at":"2027-01-07T14:28:33.411Z","stage":"awaiting_customer","deadline":"2028-01-07T14:28:33.412Z","currency":"USD","disputed":20,"conceded":0,"refunded":0,"won":0,"lost":0,"open":20,"statement":"Help","purchase":{"reference":"b","customer":"m06647ba773746cdf85daa4014deaf16a","merchant":"m06647ba773a85bb299d9136804a0b667","amount":100,"currency":"USD","placed_at":"2026-11-01T09:00:00.000Z","billing_address":{"street":"1 Elm St","city":"Springfield","postal_code":"62701","country":"US"},"shipping_address":{"street":"1 Elm St","city":"Springfield","postal_code":"62701","country":"US"}},"corrected_addresses":{"billing_address":{"street":"3 Elm St","city":"Springfield","postal_code":"62701","country":"US"}},"original_purchase":{"reference":"a","customer":"m06647ba773746cdf85daa4014deaf16a","merchant":"m06647ba773a85bb299d9136804a0b667","amount":90,"currency":"USD","placed_at":"2026-11-01T09:00:00.000Z","billing_address":{"street":"1 Elm St","city":"Springfield","postal_code":"62701","country":"US"},"shipping_address":{"street":"1 Elm St","city":"Springfield","postal_code":"62701","country":"US"}},"original_corrected_addresses":{"billing_address":{"street":"2 Elm St","city":"Springfield","postal_code":"62701","country":"US"}},"doubts":["different_amount","original_refunded","original_disputed"],"policy":{"merchant":[{"name":"m","kinds":["invoice"]}],"customer":[{"name":"c","kinds":["card_statement"]}],"days_to_respond":365},"contest":{"statement":"No","at":"2027-01-07T14:28:33.412Z","evidence":[]},"rebuttal":null,"ruling":null}
{"id":"06647ba773f388c857792c109afce7d3","order":"06647ba773dc18856611e203223aa4d3","complaint":"billed_twice","original":"06647ba773d830c2b498f02f786d1bdf","opened_at":"2027-01-07T14:28:33.413Z","stage":"closed","deadline":null,"currency":"USD","disputed":30,"conceded":0,"refunded":0,"won":10,"lost":20,"open":0,"statement":"Help","purchase":{"reference":"b","customer":"m06647ba773746cdf85daa4014deaf16a","merchant":"m06647ba773a85bb299d9136804a0b667","amount":100,"currency":"USD","placed_at":"2026-11-01T09:00:00.000Z","billing_address":{"street":"1 Elm St","city":"Springfield","postal_code":"62701","country":"US"},"shipping_address":{"street":"1 Elm St","city":"Springfield","postal_code":"62701","country":"US"}},"corrected_addresses":{"billing_address":{"street":"3 Elm St","city":"Springfield","postal_code":"62701","country":"US"}},"original_purchase":{"reference":"a","customer":"m06647ba773746cdf85daa4014deaf16a","merchant":"m06647ba773a85bb299d9136804a0b667","amount":90,"currency":"USD","placed_at":"2026-11-01T09:00:00.000Z","billing_address":{"street":"1 Elm St","city":"Springfield","postal_code":"62701","country":"US"},"shipping_address":{"street":"1 Elm St","city":"Springfield","postal_code":"62701","country":"US"}},"original_corrected_addresses":{"billing_address":{"street":"2 Elm St","city":"Springfield","postal_code":"62701","country":"US"}},"doubts":["different_amount","original_refunded","original_disputed"],"policy":{"merchant":[{"name":"m","kinds":["invoice"]}],"customer":[{"name":"c","kinds":["card_statement"]}],"days_to_respond":365},"contest":{"statement":"No","at":"2027-01-07T14:28:33.420Z","evidence":[]},"rebuttal":{"statement":"Yes","at":"2027-01-07T14:28:33.421Z","evidence":[]},"ruling":{"basis":"arbitration","at":"2027-01-07T14:28:33.422Z","arbitrator":"m06647ba7730928b2bea6802ef2765858","reason":"On balance","customer":{"amount":10,"lacked":[{"combination":"c","missing":["card_statement"],"flawed":[]}],"notes":[]},"merchant":{"amount":20,"lacked":[{"combination":"m","missing":["invoice"],"flawed":[]}],"notes":[]}}}
{"id":"06647ba773fb5889bd6e71e2c9724d11","order":"06647ba773d830c2b498f02f786d1bdf","complaint":"not_received","original":null,"opened_at":"2027-01-07T14:28:33.415Z","stage":"closed","deadline":null,"currency":"USD","disputed":40,"conceded":5,"refunded":5,"won":0,"lost":35,"open":0,"statement":"Help","purchase":{"reference":"a","customer":"m06647ba773746cdf85daa4014deaf16a","merchant":"m06647ba773a85bb299d9136804a0b667","amount":90,"currency":"USD","placed_at":"2026-11-01T09:00:00.000Z","billing_address":{"street":"1 Elm St","city":"Springfield","postal_code":"62701","country":"US"},"shipping_address":{"street":"1 Elm St","city":"Springfield","postal_code":"62701","country":"US"}},"corrected_addresses":null,"original_purchase":null,"original_corrected_addresses":null,"doubts":["named_as_original"],"policy":{"merchant":[{"name":"m","kinds":["invoice"]}],"customer":[{"name":"c","kinds":["card_statement"]}],"days_to_respond":365},"contest":null,"rebuttal":null,"ruling":{"basis":"withdrawn","at":"2027-01-07T14:28:33.417Z","arbitrator":null,"reason":null,"customer":{"amount":5,"lacked":[{"combination":"c","missing":["card_statement"],"flawed":[]}],"notes":[]},"merchant":{"amount":35,"lacked":[{"combination":"m","missing":["invoice"],"flawed":[]}],"notes":[]}}}
