// The shelf signs for the next opening, as a page to print with one sign on each sheet.
import markup
import time { Date }
import zone
import server/db { Tx }
import server/http { SignedIn }
import server/page
import server/verbs { Verbs }
import ./limits { sizes }
import ./plans { Batch, Plan, ShelfPlan }
import ./situation { WhichOpening }

pub fn add_routes(edit router: http.Router<Text>) { router.query("GET /signs", show_signs) }

fn show_signs(_: SignedIn<Text>, edit tx: Tx, which: WhichOpening) -> http.Response {
  page.html(200, render(plans.make(situation.load(edit tx, which))))
}

const style: Html = embed "signs.html"

fn render(plan: Plan) -> Html {
  var signs = List<Html>()
  for shelf in plan.shelves {
    if shelf.limits[sizes - 1] > 0 { signs.push(shelf_sign(shelf, plan.day)) }
  }

  if not plan.offer_freely.is_empty() { signs.push(free_sign(plan.offer_freely, plan.day)) }
  if signs.is_empty() {
    signs.push("<p>There's nothing to put out on {long_date(plan.day)}.</p>")
  }

  """
    <!doctype html>
    <html lang="en"><meta charset="utf-8"><title>Shelf signs for {plan.day}</title>
    {style}{signs}</html>
    """
}

fn shelf_sign(shelf: ShelfPlan, day: Date) -> Html {
  var rows = List<Html>()
  for (household, limit) in lines(shelf.limits) {
    rows.push("<tr><td>{household}</td><td><b>{limit}</b></td></tr>")
  }

  """
    <section><h1>{shelf.group.title}</h1><p>{long_date(day)}</p>
    <table><tr><th>Your household</th><th>Choose up to</th></tr>{rows}</table></section>

    """
}

// Sizes of household that have the same limit share a line.
fn lines(by_size: [Size; sizes]) -> List<(Text, Text)> {
  var found = List<(Text, Text)>(), smallest = 1
  for at, limit in by_size {
    largest = at + 1
    if largest < sizes and by_size[at + 1] == limit { continue }
    packages = if limit == 0 { "None today" } else { limit.with_noun("package", "packages") }
    found.push((household(smallest, largest), packages))
    smallest = largest + 1
  }

  found
}

fn household(smallest: Int, largest: Int) -> Text {
  if largest == sizes {
    return if smallest == 1 { "Any size" } else { "{smallest} or more people" }
  }

  if smallest == largest { return smallest.with_noun("person", "people") }
  "{smallest} to {largest} people"
}

fn free_sign(batches: [Batch], day: Date) -> Html {
  var items = List<Html>()
  for batch in batches {
    use_by = batch.use_by else panic("only food with a date can be about to spoil")
    items.push("<li><b>{batch.name}</b>, use by {long_date(use_by)}</li>")
  }

  """
    <section><h1>Take what you can use</h1>
    <p>{long_date(day)}. These don't count toward your limits.</p><ul>{items}</ul></section>

    """
}

fn long_date(day: Date) -> Text { zone.format("%A, %B %-d", day.start_of_day()) }
