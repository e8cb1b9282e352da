// The shop's services, and the operations that each of them offers.

pub table Service | label: Str {
  checkout        | "Checkout"
  cart            | "Cart"
  pricing         | "Pricing"
  promotions      | "Promotions"
  inventory       | "Inventory"
  shipping        | "Shipping"
  recommender     | "Recommender"
  fraud           | "Fraud"
  payments        | "Payments"
  orders          | "Orders"
  email           | "Email"
  database        | "Database"
}

pub table Operation | service: Service | label: Str {
  place_order       | :checkout        | "place order"
  load_cart         | :cart            | "load"
  quote_prices      | :pricing         | "quote"
  match_offers      | :promotions      | "match"
  reserve_stock     | :inventory       | "reserve"
  find_rates        | :shipping        | "find rates"
  ask_carrier       | :shipping        | "ask carrier"
  suggest_extras    | :recommender     | "suggest"
  score_products    | :recommender     | "score"
  assess_risk       | :fraud           | "assess"
  authorize_card    | :payments        | "authorize"
  ask_bank          | :payments        | "ask bank"
  create_order      | :orders          | "create"
  send_receipt      | :email           | "send receipt"
  read_rows         | :database        | "read"
  lock_row          | :database        | "lock row"
  write_rows        | :database        | "write"
}
