// Running totals, such as the days gone by and the grams eaten.

// This is the only place where the simulation can panic. It would take a total of more than 2^56,
// and a full herd eats less than 2^20 grams a day.
pub fn add(total: Size, amount: Size) -> Size {
  claim result == total + amount

  Size.of(total + amount) else panic("a running total is too large")
}
