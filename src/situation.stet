// Reads what a plan is made from. Use one transaction for it, so that it all agrees.
import error
import sql { Row }
import time { Date }
import server/db { Tx }
import server/http
import ./access
import ./amounts { Households, Spread }
import ./attendance { Turnout }
import ./calendar
import ./foods { Food }
import ./groups { Group }
import ./holdings { Holding }
import ./limits
import ./openings { Opening }
import ./outlook { Hope, Outlook }
import ./pledges
import ./rationing { BestOpening }
import ./servings { Servings }
import ./splits { Split }
import ./supply { Gift }

// Today's opening is the next one until midnight, unless the caller asks for the one after.
pub data WhichOpening is http.Query { after_today: Bool = false }

pub data Situation {
  today: Date,
  outlook: Outlook,
  foods: Map<Int, Food>,
  holdings: List<Holding>,
  hopes: Map<Group, List<Hope>>,
  best_openings: Map<Group, BestOpening>,
  spreads: Map<Group, Spread>,
}

pub fn load(edit tx: Tx, which: WhichOpening) -> Situation {
  today = calendar.today()
  from = if which.after_today { calendar.days_after(today, 1) } else { today }
  outlook = load_outlook(edit tx, from)
  Situation {
    today,
    outlook,
    foods: Map.of(tx.all<Food>("select * from {access.foods()}"), food => (food.id.value, food)),
    holdings: holdings.load(edit tx, outlook.first().day),
    hopes: load_hopes(edit tx, today, outlook.sessions[outlook.sessions.size - 1].day),
    best_openings: load_best_openings(edit tx, outlook.first().day),
    spreads: load_spreads(edit tx),
  }
}

pub fn Situation.food(self, id: Int) -> read Food {
  @foods.get(id) else panic("every lot's food is in the catalog")
}

pub fn Situation.holdings_of(self, group: Group) -> List<Holding> {
  claim result == @holdings.filter(
    each => @foods.get(each.stock.food_id) is some(food) and food.group == group
  )

  @holdings.filter(each => @food(each.stock.food_id).group == group)
}

pub fn Situation.hopes_of(self, group: Group) -> List<Hope> {
  claim if @hopes.get(group) is some(hopes) { result == hopes } else { result.is_empty() }

  @hopes.get(group) else []
}

pub spec fn Situation.is_named(self, food_id: Int, name: Str) -> Bool {
  @foods.get(food_id) is some(food) and food.name == name
}

const history_months = 3

type History {}

// The days whose visits a plan for `from` goes by, both for its crowds and to guess its calendar.
fn is_in_history(from: Date) -> sql.Fragment<History> {
  "day >= {calendar.months_after(from, -history_months)} and day < {from}"
}

fn load_outlook(edit tx: Tx, from: Date) -> Outlook {
  // A month has at most 31 openings, and the outlook also needs the one after those.
  scheduled =
    tx.all<Opening>("select * from {access.openings()} where day >= {from} order by day limit 32")
  if scheduled.is_empty() {
    fail error.conflict("no opening is on the calendar", code: "no_opening")
  }

  history = tx.all<Turnout>("""
    select day, household_size, count(*) as households from {access.visits()}
    where {is_in_history(from)}
    group by day, household_size order by day
    """)

  // The first estimate from this opening on, however far off it is, or else the latest before it.
  stand_in = tx.one<Households>("""
    select expected_households from {access.openings()} where expected_households is not null
    order by day < {from}, abs(day - {from}) limit 1
    """)

  attendance.project(scheduled, history, stand_in) catch _ {
    fail error.conflict(
      "there are no recent visits to go by, so give the opening an expected_households",
      code: "no_attendance",
    )
  }
}

// The `reopens_on` of the plan on an opening's own day. It needs no projection of attendance.
pub fn load_reopening(edit tx: Tx, opening: Date) -> Date {
  following =
    tx.one<Date>("select day from {access.openings()} where day > {opening} order by day limit 1")
  if following is some(day) { return day }

  past = tx.all<Date>("""
    select day from {access.openings()}
    where {is_in_history(opening)}
      and exists (select from {access.visits()} where visit.day = opening.day)
    order by day
    """)

  attendance.guess_next(past + [opening])
}

data Delivered is Row { food_group: Group, day: Date, servings: Servings, use_by: Date? }

fn load_hopes(edit tx: Tx, today: Date, until: Date) -> Map<Group, List<Hope>> {
  pledged = tx.all<Delivered>("""
    select food.food_group, pledge.due_on as day, pledge.due_on + food.keeps_days as use_by,
      trunc(sum(pledge.packages * food.servings * pledge.percent_likely) / 100, 2) as servings
    from {pledges.still_to_come(today)} join {access.foods()} on food.id = pledge.food_id
    where pledge.percent_likely >= {pledges.least_percent_counted}
      and (food.keeps_days is null or food.keeps_days >= {supply.shortest_useful_days})
    group by food.food_group, pledge.due_on, food.keeps_days
    """)

  donated = tx.all<Delivered>("""
    select food.food_group, lot.received_on as day, lot.use_by,
      sum(lot.packages * food.servings) as servings
    from {access.lots()} join {access.foods()} on food.id = lot.food_id
    where lot.source = 'donation' and lot.received_on >= {supply.history_start(today)}
      and (lot.use_by is null or lot.use_by - lot.received_on >= {supply.shortest_useful_days})
    group by food.food_group, lot.received_on, lot.use_by
    """)

  Map.of(Group.all, group => {
    gifts = donated
      .filter(each => each.food_group == group)
      .map(each => Gift { day: each.day, servings: each.servings.units, use_by: each.use_by })
    promised = pledged
      .filter(each => each.food_group == group)
      .map(each => Hope { day: each.day, servings: each.servings.units, use_by: each.use_by })
    (group, supply.project(today, until, gifts, promised))
  })
}

data Taken is Row { food_group: Group, servings: Servings, people: Size }

// Finds each group's best opening so far this month. An average would sink a little each time that
// the limits were rounded down. Food at its last opening is left out, since it was free.
fn load_best_openings(edit tx: Tx, opening: Date) -> Map<Group, BestOpening> {
  visits = access.visits().where("day >= {opening.with_day(1)} and day < {opening}")
  best = tx.all<Taken>("""
    select distinct on (taken.food_group) taken.food_group, taken.servings, came.people
    from (
      select visit.day, food.food_group, sum(taking.packages * food.servings) as servings
      from {visits}
        join {access.takings()} on taking.visit_id = visit.id
        join {access.lots()} on lot.id = taking.lot_id
        join {access.foods()} on food.id = lot.food_id
      where lot.use_by is null or exists (
        select from {access.openings()} where opening.day > visit.day and opening.day <= lot.use_by)
      group by visit.day, food.food_group
    ) taken join (
      select day, sum(least(household_size, {limits.sizes}::int)) as people
      from {visits} group by day
    ) came on came.day = taken.day
    order by taken.food_group, taken.servings / came.people desc
    """)

  Map.of(
    best,
    each => (each.food_group, BestOpening { servings: each.servings.units, people: each.people }),
  )
}

fn load_spreads(edit tx: Tx) -> Map<Group, Spread> {
  Map.of(tx.all<Split>("select * from {access.splits()}"), split => (split.group, split.spread))
}
