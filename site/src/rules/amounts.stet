// Money is exact, and counts in cents.
pub type Money = Decimal(2)

// What one invoice or receipt can be for. The limit keeps every total far from overflowing.
pub type Amount = Money where 0.01 <= it <= 99_999_999_999.99, "Enter an amount above zero."
