// These tests run the real main on a simulated machine.
import random
import tasks
import server/scenarios { CommandResult, run_command, start_command }
import ./drawings { Drawing, random_drawing }
import ./report_model { expect_report }

const example: Str = embed "../examples/warehouse.json"
const example_report: Str = embed "../examples/warehouse.txt"

fn with_tool(scene: fn()) {
  scenarios.run(main, autostart: false, files: [("warehouse.json", example)], scene)
}

test "prints the example's report, from a file or from standard input" with scenarios {
  with_tool(() => {
    expect run_command("warehouse.json") == CommandResult { stdout: example_report }
    expect run_command("", input: example) == CommandResult { stdout: example_report }
  })
}

const crates: Str = embed "../examples/crates.json"
const crates_report: Str = embed "../examples/crates.txt"

test "prints the report for the example of a proposal" with scenarios {
  with_tool(() => {
    expect run_command("", input: crates) == CommandResult { stdout: crates_report }
  })
}

// Layouts, and the reports that the owner expects for them.
const cases = embed "../test/cases/"

fn case_file(name: Str) -> Text {
  file = cases.first_where(entry => entry.0 == name) else panic("{name} is a case's file")
  file.1.utf8_lossy()
}

fn expect_case(name: Str) {
  with_tool(() => {
    expect run_command("", input: case_file("{name}.json"))
      == CommandResult { stdout: case_file("{name}.txt") }
  })
}

test "prints the expected reports for loads that can't slide" with scenarios {
  expect_case(
    each(
      "open-floor",
      "both-kinds",
      "two-points-to-turn",
      "detour",
      "lopsided-load",
      "widest-floor",
    )
  )
}

test "prints the expected reports for loads that stop short" with scenarios {
  expect_case(
    each(
      "short-of-a-wall",
      "just-enough-allowance",
      "short-of-a-pillar",
      "short-under-proposals",
      "short-in-an-aisle",
      "largest-allowance",
    )
  )
}

test "prints the expected reports when something lies between a stop and its station"
    with scenarios {
  expect_case(each("walled-off-dock", "on-a-face", "narrow-gateway"))
}

test "prints the expected reports when a proposal takes the room to turn" with scenarios {
  expect_case(each("crate-by-a-dock", "touching-the-circle", "no-room-at-the-stop"))
}

test "points out each proposed obstacle that's outside the floor" with scenarios {
  expect_case("outside-the-floor")
}

test "a proposal that touches the load at its start cuts off every station" with scenarios {
  expect_case("post-at-the-start")
}

test "a layout may have no loads, or no stations" with scenarios {
  expect_case(each("no-loads", "no-stations"))
}

test "a gateway has to be 2 mm wider than the load, in a layout from another folder"
    with scenarios {
  source = case_file("gateway-to-the-millimeter.json")
  scenarios.run(main, autostart: false, files: [("plans/gateway.json", source)], () => {
    expect run_command("plans/gateway.json")
      == CommandResult { stdout: case_file("gateway-to-the-millimeter.txt") }
  })
}

// If the robot had to stop where the load first fits, it would reach the dock only with the crate.
test "a crate beside the line behind a narrow gateway changes nothing" with scenarios {
  crate = `{"west": 8000, "south": 3001, "east": 12000, "north": 4000}`
  input = case_file("narrow-gateway.json").replace(`"north": 2700},`, "\"north\": 2700}, {crate},")
  expect input.contains(crate)
  with_tool(() => {
    expect run_command("", input: input)
      == CommandResult { stdout: case_file("narrow-gateway.txt") }
  })
}

test "filling the space behind a fence doesn't make its dock reachable" with scenarios {
  (input, expected) = (case_file("fenced-dock.json"), case_file("fenced-dock.txt"))
  crate = `{"west": 8000, "south": 2000, "east": 12000, "north": 4000},`
  with_tool(() => {
    expect run_command("", input: input) == CommandResult { stdout: expected }
    expect run_command("", input: input.replace(`"obstacles": [`, "\"obstacles\": [{crate}"))
      == CommandResult {
        stdout: expected.replace("fits there but has no route", "doesn't fit there"),
      }
  })
}

test "saying that a load slides changes nothing" with scenarios {
  input = example.replace(`"right": 400`, `"right": 400, "slides": true`)
  with_tool(() => {
    expect run_command("", input: input) == CommandResult { stdout: example_report }
  })
}

test "says when a load doesn't fit at the start or at a station" with scenarios {
  with_tool(() => {
    at_wall = run_command("", input: example.replace(`"x": 2000`, `"x": 1000`)).stdout
    expect at_wall.contains("Load empty: reaches 2 of 2 stations\n")
    expect at_wall.contains("""
      Load pipes: reaches 0 of 2 stations
        packing: unreachable, the load doesn't fit at the start
      """)

    across_aisle = run_command("", input: example.replace(`"west"}`, `"south"}`)).stdout
    expect across_aisle.count("packing: unreachable, the load doesn't fit there\n") == 1
  })
}

fn example_with_bin(name: Str) -> Text {
  bin = `"obstacles": [{"west": 9000, "south": 0, "east": 9500, "north": 1200}]`
  example.replace(`"proposals": [`, "\"proposals\": [\{\"name\": \"{name}\", {bin}}, ")
}

test "two proposals may cut off what neither does alone" with scenarios {
  with_tool(() => {
    output = run_command("", input: example_with_bin("bin")).stdout
    expect output.contains("""
      Proposal bin:
        Load empty: loses 0 stations
        Load pipes: loses 0 stations

      Proposal pallet:
        Load empty: loses 0 stations
      """)
    expect output.ends_with("""
      All proposals together:
        Load empty: loses 2 stations
          packing: cut off
          charger: cut off
        Load pipes: loses 1 station
          packing: cut off

      """)
  })
}

fn expect_mistake(input: Str, message: Str) {
  with_tool(() => {
    expect run_command("", input: input)
      == CommandResult { exit_code: 1, stderr: "reach-map: {message}\n" }
  })
}

test "a wrong value for slides is a mistake in the layout" with scenarios {
  input = case_file("detour.json").replace("false", `"no"`)
  expect_mistake(input, `"loads[0].slides": must be true or false`)
}

test "a wrong stop_short is a mistake in the layout" with scenarios {
  (fields, message) = each(
    (`"stop_short": 1000`, `"stations[0]": stop_short needs a heading`),
    (`"heading": "east", "stop_short": -1`, `"stations[0].stop_short": must be 0 to 1000000000`),
  )
  input = case_file("short-of-a-wall.json").replace(`"heading": "east", "stop_short": 1000`, fields)
  expect_mistake(input, message)
}

test "a misspelled field, a repeated station or a backward rectangle is a mistake in the layout"
    with scenarios {
  dock = `{"name": "dock", "x": 9000, "y": 3000, "heading": "east"}`
  wall = `{"west": 6000, "south": 0, "east": 6000, "north": 6000}`
  bin = `{"name": "bin", "obstacles": [{"west": 9000, "south": 2000, "east": 8000, "north": 3000}]}`
  (fields, message) = each(
    (
      "\"obstcles\": [{wall}], \"stations\": [{dock}]",
      "line 4: obstcles isn't allowed here. Did you mean obstacles?",
    ),
    ("\"stations\": [{dock}, {dock.replace("9000", "8000")}]", `two stations are named "dock"`),
    (
      "\"stations\": [{dock}], \"proposals\": [{bin}]",
      `"proposals[0].obstacles[0]": needs west <= east and south <= north`,
    ),
  )
  input = """
    \{
      "floor": \{"west": 0, "south": 0, "east": 12000, "north": 6000},
      "start": \{"x": 3000, "y": 3000, "heading": "east"},
      {fields},
      "loads": [\{"name": "empty", "front": 500, "back": 500, "left": 400, "right": 400}]
    }
    """
  expect_mistake(input, message)
}

test "each kind of mistake has its exit code" with scenarios {
  with_tool(() => {
    expect run_command("", input: example.replace("pipes", "empty"))
      == CommandResult { exit_code: 1, stderr: "reach-map: two loads are named \"empty\"\n" }
    expect run_command("", input: example_with_bin("pallet"))
      == CommandResult { exit_code: 1, stderr: "reach-map: two proposals are named \"pallet\"\n" }
    expect run_command("", input: "").exit_code == 1
    expect run_command("x")
      == CommandResult { exit_code: 2, stderr: "reach-map: \"x\": no such file or folder\n" }
    expect run_command("--fast").exit_code == 2
    expect run_command("--help").stdout.contains("usage")
  })
}

// Changes one byte of a valid input, or truncates the input there.
test "damaged input doesn't hang or crash the program" (position: u16, new_byte: u8?) {
  var input = copy example.bytes
  index = Int(position) % input.size
  if new_byte is some(byte) { input[index] = byte } else { input.truncate(index) }
  warehouse = layout.parse(input) catch _ { return }
  _ = tasks.isolated(
    limits: tasks.Limits { cpu: :total(1s), memory: 1 << 28 },
    () => report.report(warehouse).size,
  )
}

test "a reader that goes away ends the tool with 141" with scenarios {
  with_tool(() => {
    process = start_command("warehouse.json")
    process.close_output()
    expect process.wait_for_exit(1m) == 141
  })
}

test "counts of a thousand or more are written like the other numbers" with scenarios {
  docks = List.filled_by(1200, i => "\{\"name\": \"dock {i}\", \"x\": 12000, \"y\": 4900}, ")
  input = example.replace(`"stations": [`, "\"stations\": [{docks.join("")}")
  with_tool(() => {
    titles =
      run_command("", input: input).stdout.lines().filter(line => line.contains("Load pipes"))
    expect titles
      == ["Load pipes: reaches 1201 of 1202 stations", "  Load pipes: loses 1201 stations"]
  })
}

// How many blank characters begin each line.
fn indents(printed: Str) -> List<Int> {
  printed.lines().map(line => line.char_list().find_where(char => not "{char}".is_blank()) else 0)
}

const name_pieces: List<Text> = ["", "a", "7", ":", " ", `\u00a0`, `\u200b`, `\u3000`, `\t`, `\n`]

test "no name that's accepted changes the report's outline" {
  name = each(name_pieces) + each(name_pieces) + each("", "b", " b")
  source = example.replace(each("charger", "pipes", "pallet"), name)
  warehouse = layout.parse(source) catch _ {
    expect not ["a b", "a:", "7 b"].has(name)
    return
  }

  expect indents(report.report(warehouse)) == indents(example_report)
}

// A way to draw layouts at random, and how many seeds it's tried with. Each adds to the one above.
// For each, one test compares the reports with the model, and another checks that they often have
// the kinds of line that the family is there to try.
table Family | seed_count: Size {
  plain      | 200
  both_kinds | 400
  allowances | 400
  posts      | 1000
}

fn Family.drawing(self, seed: Int) -> Drawing {
  var rng = random.new(seed)
  plain = random_drawing(edit rng)
  match self {
    :plain => plain
    :both_kinds => plain.with_both_kinds()
    :allowances => plain.with_both_kinds().with_allowances(edit rng)
    :posts => plain.with_both_kinds().with_allowances(edit rng).with_posts(edit rng)
  }
}

fn Family.drawings(self) -> List<Drawing> { List.filled_by(@seed_count, seed => @drawing(seed)) }

fn expect_same_as_model(family: Family) {
  drawing = family.drawing(each(0..family.seed_count))
  with_tool(() => {
    outcome = run_command("", input: drawing.json())
    expect outcome.exit_code == 0 and outcome.stderr == ""
    expect_report(drawing, outcome.stdout)
  })
}

fn report_for(drawing: Drawing) -> Text { report.report(layout.parse(drawing.json())) }

fn expect_often(drawn: [Drawing], phrases: [Str]) {
  printed = drawn.map(report_for).join("")
  rare = phrases.filter(words => printed.count(words) < 30)
  expect rare == []
}

test "every line of a drawn layout's report agrees with the model" with scenarios {
  expect_same_as_model(:plain)
}

test "the drawn layouts give every kind of line, many times" {
  expect_often(Family.plain.drawings(), [
    "with room to turn",
    "with no room to turn",
    "doesn't fit at the start",
    "doesn't fit there",
    "has no route",
    "cut off",
    "by another route",
    "is outside the floor",
    "All proposals together",
    "turn to face",
    "drive forward",
    "drive backward",
    "slide left",
    "slide right",
  ])
}

test "every line agrees with the model when loads that can't slide are mixed in" with scenarios {
  expect_same_as_model(:both_kinds)
}

test "the drawn loads that can't slide give every kind of line that they can, many times" {
  var drawn = Family.both_kinds.drawings()
  for edit drawing in drawn { drawing.loads.retain(load => load.slides == false) }

  expect_often(drawn, [
    "only by sliding", "has no route", "cut off", "by another route", "drive backward",
  ])
}

test "every line agrees with the model when stations allow stopping short" with scenarios {
  expect_same_as_model(:allowances)
}

test "the drawn allowances give every kind of line that they can, many times" {
  var drawn = Family.allowances.drawings()
  for edit drawing in drawn {
    drawing.stations.retain(station => station.stop_short is some(allowed) and allowed > 0)
  }

  expect_often(drawn, [
    "short, with room",
    "short, with no room",
    "short, by another route",
    "reachable, by another",
    "doesn't fit there",
    "has no route",
    "only by sliding",
    "cut off",
  ])
}

test "every line agrees with the model when a post is proposed near each station" with scenarios {
  expect_same_as_model(:posts)
}

test "the drawn posts take the room to turn in every way that they can, many times" {
  expect_often(Family.posts.drawings(), [
    "reachable, but loses its room to turn\n",
    "short, but loses its room to turn\n",
    "reachable, by another route, but loses its room to turn\n",
    "short, by another route, but loses its room to turn\n",
  ])
}

test "a stop_short of 0 changes nothing" {
  var drawing = Family.both_kinds.drawing(each(0..200))
  plain = report_for(drawing)
  for edit station in drawing.stations {
    if station.heading is not none { station.stop_short = 0 }
  }

  expect report_for(drawing) == plain
}
