// The shelf signs for the next opening, as a page to print with one sign on each sheet.
import markup
import time { Date }
import zone
import server/db { Tx }
import server/http { SignedIn }
import server/page
import server/verbs { Verbs }
import ./groups { Group }
import ./limits { sizes }
import ./plans { Batch, Plan, SectionPlan, ShelfPlan }
import ./situation { WhichOpening }

pub fn add_routes(edit router: http.Router<Text>) { router.query("GET /signs", show_signs) }

fn show_signs(_: SignedIn<Text>, edit tx: Tx, which: WhichOpening) -> http.Response {
  claim if succeeds {
    any situation.load(_, asked) returned known {
      asked == which and identical(result, page.html(200, render(plans.make(known))))
    }
  }

  page.html(200, render(plans.make(situation.load(edit tx, which))))
}

// ## What the signs say

// The sign for section `number`, counted from 1, of a shelf that has `sections`.
data ShelfSign { group: Group, number: Int, sections: Int, foods: List<Text>, lines: List<Line> }

// The limit for households of `smallest` to `largest` people.
data Line { smallest: Int, largest: Int, limit: Size }

// Every size of household finds exactly one line, and that has its limit.
spec fn tells(lines: [Line], limits: [Size; sizes]) -> Bool {
  every size in 1..=sizes {
    lines.count(line => line.smallest <= size <= line.largest) == 1 and every line in lines {
      if line.smallest <= size <= line.largest { line.limit == limits[size - 1] }
    }
  }
}

spec fn is_sign_of(sign: ShelfSign, shelf: ShelfPlan, at: Int) -> Bool {
  0 <= at < shelf.sections.size
    and sign.group == shelf.group
    and sign.number == at + 1
    and sign.sections == shelf.sections.size
    and sign.foods == shelf.sections[at].foods.map(food => food.name)
    and tells(sign.lines, shelf.sections[at].limits)
}

// There's a sign for each section that anyone may take from, in order, and for no other.
fn shelf_signs(shelf: ShelfPlan) -> List<ShelfSign> {
  claim every sign in result {
    is_sign_of(sign, shelf, sign.number - 1) and is_open(shelf.sections[sign.number - 1])
  }

  claim every at, section in shelf.sections {
    if is_open(section) {
      any sign in result { sign.number == at + 1 }
    }
  }

  claim every at in 1..result.size { result[at - 1].number < result[at].number }

  var signs = List<ShelfSign>()
  for at, section in shelf.sections {
    if section.limits.all(limit => limit == 0) { continue }
    signs.push(ShelfSign {
      group: shelf.group,
      number: at + 1,
      sections: shelf.sections.size,
      foods: section.foods.map(food => food.name),
      lines: lines(section.limits),
    })
  }

  signs
}

spec fn is_open(section: SectionPlan) -> Bool {
  any limit in section.limits { limit > 0 }
}

// Sizes of household that have the same limit share a line.
fn lines(by_size: [Size; sizes]) -> List<Line> {
  claim tells(result, by_size)

  var found = List<Line>(), smallest = 1
  for at, limit in by_size {
    invariant 1 <= smallest <= at + 1 and (at < sizes or smallest == sizes + 1)
    invariant every size in smallest..at + 1 { at < sizes and by_size[size - 1] == by_size[at] }
    invariant every size in 1..=sizes {
      found.count(line => line.smallest <= size <= line.largest)
        == if size < smallest { 1 } else { 0 }
    }

    largest = at + 1
    if largest < sizes and by_size[at + 1] == limit { continue }
    found.push(Line { smallest, largest, limit })
    smallest = largest + 1
  }

  found
}

fn Line.household(self) -> Text {
  if @largest == sizes {
    return if @smallest == 1 { "Any size" } else { "{@smallest} or more people" }
  }

  if @smallest == @largest { return @smallest.with_noun("person", "people") }
  "{@smallest} to {@largest} people"
}

fn Line.packages(self) -> Text {
  claim if @limit > 0 {
    (decimal_with_commas(@limit) + " package").is_prefix_of(result)
  }

  if @limit == 0 { "None today" } else { @limit.with_noun("package", "packages") }
}

// ## Markup

const style: Html = embed "signs.html"

fn render(plan: Plan) -> Html {
  proved require every batch in plan.offer_freely { batch.use_by is not none }

  var signs = plan.shelves.flat_map(shelf_signs).map(sign => shelf_sign(sign, plan.day))
  if not plan.offer_freely.is_empty() { signs.push(free_sign(plan.offer_freely, plan.day)) }
  if signs.is_empty() {
    signs.push("<p>There's nothing to put out on {long_date(plan.day)}.</p>")
  }

  """
    <!doctype html>
    <html lang="en"><meta charset="utf-8"><title>Shelf signs for {plan.day}</title>
    {style}{signs}</html>
    """
}

fn shelf_sign(sign: ShelfSign, day: Date) -> Html {
  var rows = List<Html>()
  for line in sign.lines {
    rows.push("<tr><td>{line.household()}</td><td><b>{line.packages()}</b></td></tr>")
  }

  var heading: List<Html> = ["<h1>{sign.group.title}</h1>"]
  if sign.sections > 1 {
    heading.push("<h2>Section {sign.number} of {sign.sections}</h2>")
  }

  var foods = List<Html>()
  for name in sign.foods { foods.push("<li>{name}</li>") }

  // The foods come last, so that a long list can't push the limits onto another sheet.
  """
    <section>{heading}<p>{long_date(day)}</p>
    <table><tr><th>Your household</th><th>Choose up to</th></tr>{rows}</table>
    <ul class="foods">{foods}</ul></section>

    """
}

fn free_sign(batches: [Batch], day: Date) -> Html {
  proved require every batch in batches { batch.use_by is not none }

  var items = List<Html>()
  for batch in batches {
    use_by = batch.use_by else never
    packages = batch.packages.with_noun("package", "packages")
    items.push("<li><b>{batch.name}</b>, use by {long_date(use_by)}: {packages}</li>")
  }

  """
    <section><h1>Take what you can use</h1>
    <p>{long_date(day)}. These don't count toward your limits.</p><ul>{items}</ul></section>

    """
}

fn long_date(day: Date) -> Text { zone.format("%A, %B %-d", day.start_of_day()) }
