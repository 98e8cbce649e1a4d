import ./samples { pose, rect }

const source = """
  \{
    "floor": \{"west": 0, "south": -5, "east": 90, "north": 80},
    "obstacles": [\{"name": "post", "west": 1, "south": 2, "east": 3, "north": 4}],
    "start": \{"x": 10, "y": 20, "heading": "north"},
    "stations": [\{"name": "a", "x": 30, "y": 40}, \{"name": "b", "x": 5, "y": 6, "heading": "west"}],
    "loads": [
      \{"name": "box", "front": 7, "back": 8, "left": 9, "right": 11},
      \{"name": "bar", "front": 0, "back": 0, "left": 0, "right": 0}
    ]
  }
  """

fn complaint(original: Str, replacement: Str) -> Text {
  _ = parse(source.replace(original, replacement)) catch problem { return "{problem}" }
  "accepted"
}

test "reads each part of a layout" {
  layout = parse(source)
  expect layout.floor.rect() == rect(0, -5, 90, 80)
  expect layout.obstacles.map(block => block.rect()) == [rect(1, 2, 3, 4)]
  expect layout.start.pose() == pose(10, 20, :north)
  expect layout.stations.map(station => station.goal()) == [
    Goal { at: Point { x: 30, y: 40 }, heading: none },
    Goal { at: Point { x: 5, y: 6 }, heading: :west },
  ]
  expect layout.loads[0].footprint() == Footprint { front: 7, back: 8, left: 9, right: 11 }
}

test "says what's wrong with a layout" {
  expect complaint(`"obstacles"`, `"obstacle"`)
    == `line 3: obstacle isn't allowed here. Did you mean obstacles?`
  expect complaint(`"east": 3`, `"east": 0`)
    == `"obstacles[0]": needs west <= east and south <= north`
  expect complaint(`"x": 10`, `"x": 10.5`) == `"start.x": must be a whole number`
  expect complaint(`"x": 10`, `"x": 1000000001`) == `"start.x": must be -1000000000 to 1000000000`
  expect complaint(`"back": 8`, `"back": -1`) == `"loads[0].back": must be 0 to 1000000000`
  expect complaint(`"heading": "north"`, `"heading": "up"`)
    == `"start.heading": must be east, north, west or south`
  expect complaint(`"a"`, `"a\nb"`)
    == `"stations[0].name": can't be blank, begin with a space or have control characters`
  expect complaint(`"a"`, `" "`)
    == `"stations[0].name": can't be blank, begin with a space or have control characters`
  expect complaint(`"a"`, `"b"`) == `two stations are named "b"`
  expect complaint(`"bar"`, `"box"`) == `two loads are named "box"`
}

test "a load slides unless it says that it doesn't" {
  expect parse(source).loads[0].motion() == :sliding
  expect parse(source.replace(`"back": 8`, `"back": 8, "slides": true`)).loads[0].motion()
    == :sliding
  expect parse(source.replace(`"back": 8`, `"back": 8, "slides": false`)).loads
      .map(load => load.motion())
    == [:driving_only, :sliding]

  value = each(`"no"`, `"false"`, "0", "1", "[]")
  expect complaint(`"back": 8`, "\"back\": 8, \"slides\": {value}")
    == `"loads[0].slides": must be true or false`
  expect complaint(`"back": 8`, `"back": 8, "slides": null`) == `"loads[0].slides": is null`
}

test "a station with a heading may allow stopping short" {
  allowed = each(0, 1, 1_000_000_000)
  layout = parse(source.replace(`"west"}`, "\"west\", \"stop_short\": {allowed}}"))
  expect layout.stations.map(station => station.goal().stop_short) == [0, allowed]
}

test "any other stop_short is refused by name" {
  (value, message) = each(
    ("-1", `"stations[1].stop_short": must be 0 to 1000000000`),
    ("1000000001", `"stations[1].stop_short": must be 0 to 1000000000`),
    ("1.5", `"stations[1].stop_short": must be a whole number`),
    (`"5"`, `"stations[1].stop_short": must be a whole number`),
    ("true", `"stations[1].stop_short": must be a whole number`),
    ("null", `"stations[1]": stop_short can't be null`),
  )
  expect complaint(`"west"}`, "\"west\", \"stop_short\": {value}}") == message
}

test "a station with no heading can't have stop_short, even if it's 0" {
  fields = each(`"stop_short": 5`, `"stop_short": 0`, `"heading": null, "stop_short": 5`)
  expect complaint(`"y": 40`, "\"y\": 40, {fields}") == `"stations[0]": stop_short needs a heading`
  expect complaint(`"y": 40`, `"y": 40, "heading": null`) == "accepted"
}

test "no slip can hide an obstacle, or a station's heading" {
  expect complaint(`"start"`, `"obstacles": [], "start"`) == `"obstacles": appears twice`
  expect complaint(`"north": 4`, `"north": 4, "north": 2`) == `"obstacles[0].north": appears twice`
  expect complaint(`"heading": "west"`, `"headin": "west"`)
    == `"stations[1]": line 5: headin isn't allowed here. Did you mean heading?`
  expect complaint(`"loads"`, `"proposals": [{"name": "p"}], "loads"`)
    == `"proposals[0].obstacles": is needed`
}

test "no kind of name can forge or hide a line of the report" {
  with_proposal = `"proposals": [{"name": NAME, "obstacles": []}], "loads"`
  name = each(`""`, `"\u00a0"`, `"a\rb"`, `"a\u001b[2K"`, `"a\u0085"`, `"a\u2028"`, `"a\u202e"`)
  refusal = "can't be blank, begin with a space or have control characters"
  expect complaint(`"a"`, name) == "\"stations[0].name\": {refusal}"
  expect complaint(`"box"`, name) == "\"loads[0].name\": {refusal}"
  expect complaint(`"loads"`, with_proposal.replace("NAME", name))
    == "\"proposals[0].name\": {refusal}"
}

expect complaint(`"a"`, `"Süd 倉庫"`) == "accepted"

test "a station's name can't pass for a step of the route above it" {
  expect complaint(`"b"`, `"  slide left 900 mm"`)
    == `"stations[1].name": can't be blank, begin with a space or have control characters`
}
