// Exact volumes and money. The two ranges are what lets any volume be multiplied by any price.

pub type CubicMetres = Decimal(3)
pub type Money = Decimal(2)

// The volume on one line of a contract or a record.
pub type Volume = CubicMetres where 0 <= it <= 1_000_000

// The price of a cubic metre.
pub type Price = Money where 0 <= it <= 10_000_000

// A grade's position on the sale's scale. The best is 0, so a higher rank is a worse grade.
pub type Rank = Size
