import ./amounts { Households }
import ./samples { day }

fn opening(number: Int, estimate: Households? = none) -> Opening {
  Opening { day: day(number), expected_households: estimate }
}

fn came(number: Int, households: Size, household_size: Int = 2) -> Turnout {
  Turnout { day: day(number), household_size, households }
}

fn households(scheduled: [Opening], history: [Turnout], stand_in: Households? = none) -> List<Int> {
  project(scheduled, history, stand_in).sessions.map(session => session.crowd.households())
}

fn days(scheduled: [Opening], history: [Turnout] = []) -> List<Int> {
  project(scheduled, history, 5).sessions.map(session => time.days_between(day(0), session.day))
}

test "the rush at the end of past months is expected again" {
  january = [came(-55, 20), came(-48, 20), came(-41, 30), came(-34, 50)]
  february = [came(-27, 21), came(-20, 24), came(-13, 30), came(-6, 60)]
  mondays = [1, 8, 15, 22, 29].map(number => opening(number))
  expect households(mondays, january[..] + february) == [21, 22, 30, 55, 55]
}

test "an opening is compared with its own weekday, if that has a history" {
  history = [came(-8, 60), came(-6, 10)]
  expect households([opening(1), opening(3), opening(6), opening(40)], history) == [10, 35, 60]
}

test "the coordinator's estimate comes first, and stands in for a missing history" {
  expect households([opening(1, 80), opening(15), opening(40)], [came(-6, 10)], 80) == [80, 10]
  expect households([opening(1), opening(15, 80), opening(40)], [], 80) == [80, 80]
  expect project([opening(1)], [], none) fails Unknown {}
}

test "the outlook is a month long, and knows the opening after it" {
  outlook = project([opening(1, 5), opening(31), opening(32)], [], 5)
  expect outlook.sessions.map(session => session.reopens_on) == [day(31), day(32)]
  expect project([opening(1, 5), opening(400)], [], 5).first().reopens_on == day(400)
}

test "a calendar that stops short is continued" {
  expect days([opening(1, 5)]) == [1, 8, 15, 22, 29]
  expect days([opening(1, 5), opening(15)]) == [1, 15, 29]
  expect days([opening(1)], [came(-27, 5)]) == [1, 29]
}

test "sizes follow the history, once it's as large as the crowd" {
  history = [came(-6, 6, household_size: 1), came(-6, 3, household_size: 4), came(-6, 1, 11)]
  expect split_by_size(10, history).by_size == [6, 0, 0, 3, 0, 0, 0, 1]
  expect split_by_size(100, history).by_size == usual_mix
}

test "splitting by size loses no household" (count: Households, seen: [(u8, u8)]) {
  history = seen.map(((size, number)) => came(-6, Size(number), Int(size) + 1))
  expect split_by_size(count, history).households() == count
}
