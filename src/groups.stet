// The food groups. Each has a shelf, and limits of its own.
import json { Json }
import sql { Row }

// The servings that one person eats in a day are rounded from the USDA's guidance for an adult.
pub table Group | title: Str    | daily_servings: Size {
  grains        | "Grains"      | 6
  protein       | "Protein"     | 2
  vegetables    | "Vegetables"  | 5
  fruit         | "Fruit"       | 4
  dairy         | "Dairy"       | 3
  other         | "Other foods" | 1
}

pub Group is Json
pub Group is Row

// The most that one person needs from a visit, which is a week's food, in hundredths of a serving.
pub fn Group.full_share(self) -> Size { @daily_servings * 7 * 100 }

expect Group.all.map(group => group.full_share()) == [42_00, 14_00, 35_00, 28_00, 21_00, 7_00]
