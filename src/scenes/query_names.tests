// The routes that filter refuse a query name that they don't take, and the rest ignore it.
import random
import server/scenarios { Reply, anonymous, fill_in_path, served_routes }
import /src/main { with_server }
import ./helpers { add_account, admin, enroll, fail_in, open_school, pass_in, with_one_student }

with main

fn expect_unknown_name(reply: Reply, name: Str) {
  expect reply.status() == 400
  if name.is_empty() {
    expect reply.text_at("error") == "A value in the query has no name."
  } else {
    expect reply.text_at("field") == name
  }
}

test "a misspelt filter is refused by name, once the caller has been let in" {
  with_one_student(() => {
    cases = [
      ("/exercises?sinse=2025-01-01", "sinse"),
      ("/exercises?Since=2025-01-01", "Since"),
      ("/exercises?since=2025-01-01&limit=1", "limit"),
      ("/maneuvers/1/savings?experience=hours_0_to_9", "experience"),
      ("/students/1/attempts?maneuver=1", "maneuver"),
    ]

    for (target, name) in cases {
      expect_unknown_name(admin().get(target), name)
      expect anonymous().get(target).status() == 401
    }

    expect add_account("bo", :builder).get("/students/1/attempts?maneuver=1").status() == 403

    for path in ["/maneuvers/9/savings", "/students/9/attempts"] {
      expect_unknown_name(admin().get("{path}?sinse"), "sinse")
    }

    first_page = "/students/1/attempts?maneuver_id=1&limit=1"
    for target in [
      "/exercises?",
      "/exercises?since=2025-01-01&experience=hours_0_to_9",
      first_page,
      "{first_page}&after={admin().get(first_page).text_at("next")}",
    ] {
      expect admin().get(target).status() == 200
    }
  })
}

test "a student's progress ignores since, and their attempts refuse it" {
  with_server(() => {
    _ = enroll(open_school(), [fail_in(30), pass_in(80)], from: "2024-12-31T09:00:00Z")
    page = "/students/1/progress"
    expect admin().get("{page}?since=2025-01-01").body == admin().get(page).body
    expect_unknown_name(admin().get("/students/1/attempts?since=2025-01-01"), "since")
  })
}

// Each route that filters, and all that it takes. An empty `after` asks for the first page.
const filters: List<(Text, List<Text>)> = [
  ("/exercises", ["since=2025-01-01", "experience=hours_0_to_9"]),
  ("/maneuvers/1/savings", ["since=2025-01-01"]),
  ("/students/1/attempts", ["maneuver_id=1", "limit=1", "after="]),
]

// Some route's name for a filter, as it is or with a slip in it.
fn draw_name(edit rng: random.Rng, typed: Str) -> Text {
  names = filters.flat_map(((_, taken)) => taken.map(pair => copy pair.cut('=').0))
  name = names[rng.below(names.size)]
  at = rng.below(name.size)
  match rng.below(5) {
    0 => name
    1 => name[..at] + name[at + 1..]
    2 => name[..at] + name[at..].upper_ascii()
    3 => name + ["[]", ".x", " ", "s", ";", "=", "&", typed][rng.below(8)]
    else => typed
  }
}

test "no name in a filter is ignored, wherever it stands and however it's written" (
  seed: u64,
  typed: Text,
) {
  set_time_limit(5m)
  with_one_student(() => {
    var rng = random.new(seed)
    for (path, taken) in filters {
      for _ in 0..10 {
        name = draw_name(edit rng, typed)
        if taken.any(pair => pair.cut('=').0 == name) { continue }

        // A name means the same if its first letter is escaped.
        var pairs = taken.filter(_ => rng.below(2) == 0)
        escaped = pairs.map(pair => "%{Int(pair[0]).hex(2)}{pair[1..]}")
        plain = admin().get("{path}?{pairs.join("&")}")
        expect plain.status() == 200
        expect admin().get("{path}?&{escaped.join("&&")}").body == plain.body

        value = ["=1", "=", "=2025-01-01", ""][rng.below(if name.is_empty() { 3 } else { 4 })]
        pairs.insert(rng.below(pairs.size + 1), name.percent_encode() + value)
        expect_unknown_name(admin().get("{path}?{pairs.join("&")}"), name)
      }
    }
  })
}

test "the other routes ignore a name that they don't take" {
  with_one_student(() => {
    pages = served_routes().filter(((method, _)) => method == "GET")
    for path in pages.flat_map(((_, pattern)) => fill_in_path(pattern, ["1"])) {
      if filters.any(((filtered, _)) => filtered == path) { continue }
      expect admin().get("{path}?sinse=2025-01-01").body == admin().get(path).body
    }
  })
}
