// The food that's in the building, and which of it stays in the back room at an opening.
import sql { Row }
import time { Date }
import server/db { Tx }
import ./access
import ./outlook { Stock }
import ./rules
import ./servings { PackageServings }

// All the packages of one food with one use-by date, as they were before the opening's visits.
pub data Holding {
  stock: Stock,  // Those that aren't set aside, though its `here_last_time` counts them all.
  set_aside: List<SetAsideLot>,
}

// A lot whose day is after the opening. It has `remaining` left of its `packages`.
pub data SetAsideLot { id: Int, until: Date, packages: Size, remaining: Size }

// ## Which lots are kept

type Condition {}

fn is_set_aside(opening: Date) -> sql.Fragment<Condition> { "set_aside_until > {opening}" }

// Set-aside food is kept only if it will last until the pantry opens again (rule 2).
pub fn Holding.is_kept(self, reopens_on: Date) -> Bool { @stock.is_good_on(reopens_on) }

pub type KeptCondition {}

// The same of a row of `lot`. A visit has the database sort by this, so that it reads only as many
// lots as it needs. The plan can't, as its proofs don't see into SQL.
pub fn is_kept_lot(opening: Date, reopens_on: Date) -> sql.Fragment<KeptCondition> {
  "({is_set_aside(opening)} and (use_by is null or use_by >= {reopens_on})) is true"
}

// The stock that an opening's plan divides up, which is all that isn't kept.
pub fn at_hand(holdings: [Holding], reopens_on: Date) -> List<Stock> {
  claim result == holdings.map(each => each.at_hand(reopens_on)).filter(lot => lot.packages > 0)

  holdings.map(each => each.at_hand(reopens_on)).filter(lot => lot.packages > 0)
}

pub fn Holding.at_hand(self, reopens_on: Date) -> Stock {
  claim rules.is_at_hand(result, self, reopens_on)

  released = if @is_kept(reopens_on) { 0 } else { @set_aside.sum(lot => lot.packages) }
  Stock { ..@stock, packages: @stock.packages + released }
}

// ## Reading them

// One set-aside lot, or all the others of a holding.
data HoldingRow is Row {
  food_id: Int,
  servings: PackageServings,
  use_by: Date?,
  lot_id: Int?,
  until: Date?,
  packages: Size,
  remaining: Size,
  here_last_time: Size,
}

// What was taken at the opening itself is counted back in. Otherwise its limits would fall as the
// day went on, and the families at the end of the line would get less. A lot that has since
// been redated as expired isn't, as only what's left of it can be discarded.
pub fn load(edit tx: Tx, opening: Date) -> List<Holding> {
  rows = tx.all<HoldingRow>("""
    select part.food_id, food.servings, part.use_by,
      case when {is_set_aside(opening)} then part.id end as lot_id,
      max(part.set_aside_until) as until,
      sum(part.packages) as packages, sum(part.remaining) as remaining,
      coalesce(sum(part.packages) filter (
        where part.received_on <= (select max(day) from {access.openings()} where day < {opening})
      ), 0) as here_last_time
    from (
      select id, food_id, use_by, received_on, set_aside_until, remaining as packages, remaining
      from {access.lots()} where remaining > 0
      union all
      select lot.id, lot.food_id, lot.use_by, lot.received_on, lot.set_aside_until, taking.packages, 0
      from {access.visits()}
        join {access.takings()} on taking.visit_id = visit.id
        join {access.lots()} on lot.id = taking.lot_id
      where visit.day = {opening} and (lot.use_by is null or lot.use_by >= visit.day)
    ) part join {access.foods()} on food.id = part.food_id
    group by part.use_by, part.food_id, food.servings, lot_id
    order by part.use_by, part.food_id
    """)

  rows.chunks_by(row => (row.food_id, row.use_by)).map(alike => Holding(alike))
}

fn Holding.new(rows: [HoldingRow]) -> Holding {
  stock = Stock {
    food_id: rows[0].food_id,
    packages: rows.sum(row => if row.lot_id is none { row.packages } else { 0 }),
    per_package: rows[0].servings.units,
    use_by: rows[0].use_by,
    here_last_time: rows.sum(row => row.here_last_time),
  }

  set_aside = rows.filter_map(row => SetAsideLot {
    id: try row.lot_id,
    until: row.until else panic("a set-aside lot has a day"),
    packages: row.packages,
    remaining: row.remaining,
  })

  Holding { stock, set_aside }
}
