// The services that a checkout calls, in the shop and outside it, and the operations that each of
// them offers. Carrier stands for both carriers.

pub table Service | label: Str    | is_outside: Bool {
  checkout        | "Checkout"    | false
  cart            | "Cart"        | false
  pricing         | "Pricing"     | false
  promotions      | "Promotions"  | false
  inventory       | "Inventory"   | false
  shipping        | "Shipping"    | false
  recommender     | "Recommender" | false
  fraud           | "Fraud"       | false
  payments        | "Payments"    | false
  orders          | "Orders"      | false
  email           | "Email"       | false
  database        | "Database"    | false
  bank            | "Bank"        | true
  carrier         | "Carrier"     | true
}

pub table Side | label: Str {
  shop         | "In the shop"
  outside      | "Outside the shop"
}

pub fn Service.side(self) -> Side {
  claim (result == :outside) == (self is :bank | :carrier)

  if @is_outside { :outside } else { :shop }
}

pub table Operation | service: Service | label: Str {
  place_order       | :checkout        | "place order"
  load_cart         | :cart            | "load"
  quote_prices      | :pricing         | "quote"
  match_offers      | :promotions      | "match"
  reserve_stock     | :inventory       | "reserve"
  find_rates        | :shipping        | "find rates"
  quote_rate        | :carrier         | "quote"
  suggest_extras    | :recommender     | "suggest"
  score_products    | :recommender     | "score"
  assess_risk       | :fraud           | "assess"
  authorize_card    | :payments        | "authorize"
  approve_charge    | :bank            | "approve"
  create_order      | :orders          | "create"
  send_receipt      | :email           | "send receipt"
  read_rows         | :database        | "read"
  lock_row          | :database        | "lock row"
  write_rows        | :database        | "write"
}

// What the bank and the carriers do is outside the shop, and nothing else is.
claim every operation: Operation {
  operation.service.is_outside == (operation is :approve_charge | :quote_rate)
}
