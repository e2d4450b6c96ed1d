// The food groups. Each has a shelf, and limits of its own.
import json { Json }
import sql { Row }

// The servings that one person eats in a day are rounded from the USDA's guidance for an adult.
pub table Group | daily_servings: Size {
  grains        | 6
  protein       | 2
  vegetables    | 5
  fruit         | 4
  dairy         | 3
  other         | 1
}

pub Group is Json
pub Group is Row

// The most that one person needs from a visit, which is a week's food, in hundredths of a serving.
pub fn Group.full_share(self) -> Size { @daily_servings * 7 * 100 }
