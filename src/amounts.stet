// Counts and sums of money. The upper limits are far beyond any pantry's, and catch typing slips.

pub type Packages = Int where 1 <= it <= 100_000
pub type Households = Int where 1 <= it <= 10_000

// The most that one package in a section may hold, as a multiple of another's servings.
pub type Spread = Int where 2 <= it <= 10

pub type Money = Decimal(2)
pub type Cost = Money where 0 <= it <= 100_000
pub type Price = Money where 0.01 <= it <= 100_000
