import keys
import server/scenarios
import ./scenes {
  add_food, add_volunteer, coordinator, donate, open_on, open_twelve_mondays, split, stock_protein,
  test_keys, with_server,
}

with scenarios, keys.Keys, keys.KeyChecks = test_keys()

fn worded(limits: [Size; sizes]) -> List<(Text, Text)> {
  lines(limits).map(line => (line.household(), line.packages()))
}

test "sizes with the same limit share a line" {
  expect worded([0, 1, 1, 1, 2, 3, 3, 3]) == [
    ("1 person", "None today"),
    ("2 to 4 people", "1 package"),
    ("5 people", "2 packages"),
    ("6 or more people", "3 packages"),
  ]
  expect worded([1; 8]) == [("Any size", "1 package")]
}

test "there's a sign for each stocked shelf, and one for the free food" {
  with_server(() => {
    open_on(["2027-03-06"], households: 10)
    expect coordinator().get("/signs").contains("nothing to put out on Saturday, March 6")

    _ = donate(add_food("Rice", "grains"), 140)
    _ = donate(add_food("<Kale>", "vegetables"), 9, "2027-03-07")
    signs = add_volunteer("ann").get("/signs").body
    expect signs.count("<section>") == 2 and signs.contains("<h1>Grains</h1>")
    expect signs.contains("<td>3 people</td><td><b>3 packages</b></td>")
    expect signs.contains("<b>&lt;Kale&gt;</b>, use by Sunday, March 7")
  })
}

test "the free sign says how many packages are free, when that's only some of them" {
  with_server(() => {
    open_twelve_mondays()
    _ = donate(add_food("Yogurt", "dairy"), 1500, "2027-03-10")
    _ = donate(add_food("Kale", "vegetables"), 1, "2027-03-02")

    signs = coordinator().get("/signs").body
    expect signs.contains("<li><b>Yogurt</b>, use by Wednesday, March 10: 324 packages</li>")
    expect signs.contains("<li><b>Kale</b>, use by Tuesday, March 2: 1 package</li>")
  })
}

fn printed() -> List<Text> {
  coordinator().get("/signs").body.split_text("<section>")[1..].map(sign => Text(sign))
}

test "a shelf with one section has one sign, which names the foods that are put out" {
  with_server(() => {
    open_twelve_mondays()
    stock_protein()
    _ = donate(add_food("<Tuna>", "protein", servings: 4), 5)
    _ = donate(add_food("Turkey", "protein", servings: 500), 1)

    whole = printed()
    expect whole.size == 1 and not whole[0].contains("Section")
    expect whole[0].contains("><li>&lt;Tuna&gt;</li><li>Beans</li><li>Peanut butter</li></ul>")

    split("protein", 4)
    expect printed() == whole
  })
}

test "each section of a split shelf has its own sign" {
  with_server(() => {
    open_twelve_mondays()
    stock_protein()
    split("protein", 3)

    [jars, cans] = printed()[..] else panic("there are two signs")
    expect jars.starts_with("<h1>Protein</h1><h2>Section 1 of 2</h2>")
    expect jars.contains("<li>Peanut butter</li>") and not jars.contains("Beans")
    expect jars.contains("<td>1 person</td><td><b>None today</b></td>")

    expect cans.starts_with("<h1>Protein</h1><h2>Section 2 of 2</h2>")
    expect cans.contains("<li>Beans</li>") and not cans.contains("Peanut butter")
    expect cans.contains("<td>1 to 2 people</td><td><b>3 packages</b></td>")
  })
}

test "a section with too little for any limit has no sign" {
  with_server(() => {
    open_twelve_mondays(households: 100)
    _ = donate(add_food("Sack", "grains", servings: 100), 5)

    expect coordinator().get("/plan").json_at("shelves.0.sections.0.limits") == "[0,0,0,0,0,0,0,0]"
    expect printed().is_empty()
  })
}
