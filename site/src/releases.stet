// The releases of the invented shop. Each changes one thing, and keeps the changes before it.

pub table Release   | version: Str | note: Str {
  baseline          | "v4.0"       | "Where we started"
  quick_recommender | "v4.1"       | "Recommender 30% faster"
  serial_locks      | "v4.2"       | "Stock locked row by row"
  big_fraud_model   | "v4.3"       | "A bigger fraud model"
  cached_rates      | "v4.4"       | "Shipping rates cached"
}

pub fn Release.includes(self, change: Release) -> Bool { Int(self) >= Int(change) }
