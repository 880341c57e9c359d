// The numbers that the library works in. They're all exact, and in one currency.

// An amount of money or a difference between two, so it may be negative.
pub type Money = Decimal(2)

// A price or a cost. A trillion is the largest power of ten that a unit price, with its six decimal
// places, can hold in 64 bits.
pub type Amount = Money where 0 <= it <= 1_000_000_000_000
