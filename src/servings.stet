// Converts a package of any size, in whatever unit its label uses, into servings.
import json { Json }
import ./groups { Group }

pub type Servings = Decimal(2)
pub type PackageServings = Servings where 0.01 <= it <= 10_000

type Measure = weight | volume | count

// A unit's size is in micrograms, nanoliters or pieces. Volumes are US ones.
pub table Unit | measure: Measure | size: Int {
  g            | :weight          | 1_000_000
  kg           | :weight          | 1_000_000_000
  oz           | :weight          | 28_349_523
  lb           | :weight          | 16 * 28_349_523
  ml           | :volume          | 1_000_000
  l            | :volume          | 1_000_000_000
  fl_oz        | :volume          | 29_573_530
  cup          | :volume          | 8 * 29_573_530
  quart        | :volume          | 32 * 29_573_530
  gallon       | :volume          | 128 * 29_573_530
  piece        | :count           | 1
  dozen        | :count           | 12
}

pub Unit is Json

type Thousandths = Decimal(3)
pub type Quantity = Thousandths where 0.001 <= it <= 100_000

pub data Amount is Json { quantity: Quantity, unit: Unit }

fn Amount.size(self) -> Int { @quantity.units * @unit.size }

// A rough serving, for food that has no label.
table usual_serving(group: Group, measure: Measure) -> Amount {
  _                 | :count  => Amount { quantity: 1, unit: :piece }
  :grains or :other | :weight => Amount { quantity: 1, unit: :oz }
  :protein          | :weight => Amount { quantity: 3, unit: :oz }
  _                 | :weight => Amount { quantity: 4, unit: :oz }
  :dairy            | :volume => Amount { quantity: 1, unit: :cup }
  _                 | :volume => Amount { quantity: 0.5, unit: :cup }
}

pub type Unconvertible = different_measures | out_of_range

pub fn per_package(group: Group, package: Amount, labeled_serving: Amount?) -> PackageServings {
  serving = labeled_serving else usual_serving(group, package.unit.measure)
  if serving.unit.measure != package.unit.measure { fail Unconvertible.different_measures }

  servings = Servings.from_ratio(package.size(), serving.size(), :half_up)
    else fail Unconvertible.out_of_range
  PackageServings.of(servings) else fail Unconvertible.out_of_range
}
