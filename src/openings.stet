// The days that the pantry opens.
import error
import json { Json }
import sql { Row }
import time { Date }
import server/db { Page, Tx }
import server/http { SignedIn, Staff }
import server/owned
import server/verbs { Verbs }
import ./access
import ./amounts { Households }
import ./calendar { Day }

pub fn add_routes(edit router: http.Router<Text>) {
  router.change("POST /openings", schedule)
  router.read("GET /openings", list_openings)
  router.change("DELETE /openings/:day", cancel)
}

pub data Opening is Json {
  day: Date,
  expected_households: Households?,  // The coordinator's estimate, which overrides the projection.
}

pub Opening is Row { keyed_by = ["day"] }

type Days = List<Day> where 1 <= it.size <= 366
data Schedule is Json { days: Days, expected_households: Households? = none }

// A day that's already on the calendar gets the new estimate, or loses its old one.
fn schedule(staff: Staff<Text>, edit tx: Tx, new: Schedule) {
  tx.execute("""
    insert into {access.openings_for_staff(staff)} (day, expected_households)
    select distinct unnest({new.days}::date[]), {new.expected_households}::int
    on conflict (day) do update set expected_households = excluded.expected_households
    """)
}

data Filter is http.Query { from: Day? = none }

fn list_openings(_: SignedIn<Text>, filter: Filter, paging: owned.Wanted<200>) -> Page<Opening> {
  from: Date = filter.from else calendar.today()
  db.page<Opening>(access.openings().where("day >= {from}"), "day", paging.page())
}

fn cancel(staff: Staff<Text>, edit tx: Tx, day: Day) {
  if tx.one<Int>("select id from {access.visits()} where day = {day} limit 1") is not none {
    fail error.conflict("households have visited on that day", code: "has_visits")
  }

  tx.must_change("delete from {access.openings_for_staff(staff)} where day = {day}")
}
