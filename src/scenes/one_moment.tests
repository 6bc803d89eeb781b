// A page shows the school as it was at one moment, however slowly it's read while others write.
import tasks
import server/scenarios { fill_in_path, served_routes, wait }
import /src/main { with_server }
import ./helpers {
  add_group, admin, enroll, hour_on, on_day, open_school, pass_in, post_attempt, post_maneuver,
  post_version, ranking, retried, savings, two_passes, with_one_student,
}

with main

// ## Any page

// Under the old standard the second group is one flight short, and under the new one nobody is
// proficient. The flight is logged after the change, so there's never a saving.
test "a slow report doesn't judge a new attempt by a standard that was replaced before it" {
  with_server(() => {
    ann = open_school()
    for minutes in [90, 110] { _ = enroll(admin(), two_passes(minutes)) }
    _ = enroll(admin(), [hour_on(1)] + two_passes(70))
    learner = enroll(ann, [hour_on(1), pass_in(10)])
    (report, _) = simulate(
      only: [:slow],
      () => tasks.all(
        () => retried(savings),
        () => {
          wait(1ms)
          expect retried(() => admin().patch("/maneuvers/1", `{"required_run":3}`)).status() == 200
          expect retried(() => post_attempt(ann, learner, on_day(2), pass_in(10))).status() == 201
        },
      ),
    )

    expect report.json_at("versions.0.saving") == "null"
  })
}

const corrections: List<(Text, Text, Text)> = [
  ("PATCH", "/maneuvers/1", `{"required_run":1}`),
  ("PATCH", "/students/1", `{"prior_hours":10}`),
  ("POST", "/attempts/1/void", ""),
]

// The first server shows what each page is before and after each correction. Any page that more
// than one of them changes is then read from a second server, while they're being made.
test "whatever is held up, a page shows the school as it was at one moment" {
  set_time_limit(5m)
  var seen = Map<Text, Set<Text>>()
  with_one_student(() => {
    pages = served_routes().filter(((method, _)) => method == "GET")
    paths = pages.flat_map(((_, pattern)) => fill_in_path(pattern, ["1"]))
    for path in paths { seen[path] = Set.of([admin().get(path).body]) }
    for (method, target, body) in corrections {
      expect admin().call(method, target, body).status() == 200
      for path in paths { seen[path].add(admin().get(path).body) }
    }
  })

  mixable = seen.keys().filter(path => seen[path].size > 2)
  expect mixable.has("/maneuvers/1/savings")
  path = mixable[each(0..mixable.size)]
  with_one_student(() => {
    (page, _) = simulate(
      only: [:slow],
      () => tasks.all(
        () => retried(() => admin().get(path)),
        () => for (method, target, body) in corrections {
          wait(1ms)
          expect retried(() => admin().call(method, target, body)).status() == 200
        },
      ),
    )

    expect seen[path].has(page.body)
  })
}

// ## The list, across its maneuvers

fn with_two_exercises(scene: fn()) {
  with_server(() => {
    for name in ["Stall", "Spin"] { _ = post_maneuver(admin(), name, 3, 1) }
    _ = post_version(admin(), "v1")
    for maneuver in [1, 2] { add_group([hour_on(1)], [70], maneuver: maneuver) }
    add_group([], [100])
    scene()
  })
}

// The changes go from one maneuver to the other and back, so a list that read them apart, in either
// order, could show a school that never was. Returns the version that's added, as JSON.
fn change_both_exercises(after_each: fn()) -> Text {
  changes: List<(Text, Text, Text)> = [
    ("PATCH", "/students/3", `{"prior_hours":10}`),
    ("PATCH", "/maneuvers/2", `{"required_run":2}`),
    ("POST", "/attempts/1/void", ""),
  ]

  for (method, target, body) in changes {
    wait(1ms)
    expect retried(() => admin().call(method, target, body)).status() == 200
    after_each()
  }

  added = retried(() => post_version(admin(), "v2"))
  practice = hour_on(added.int_at("id"))
  before_their_run = on_day(-1)
  expect retried(() => post_attempt(admin(), 3, before_their_run, practice)).status() == 201
  after_each()
  added.body
}

test "whatever is held up, the list shows all of its maneuvers as they were at one moment" {
  set_time_limit(5m)
  var seen = Set<Text>()
  with_two_exercises(() => {
    seen.add(ranking().body)
    _ = change_both_exercises(() => { seen.add(ranking().body) })
  })

  expect seen.size == 5
  with_two_exercises(() => {
    (list, added) = simulate(
      only: [:slow],
      () => tasks.all(() => retried(ranking), () => change_both_exercises(() => {})),
    )

    // A try that's rolled back uses up an id, so here the new version's may be higher.
    expect seen.has(list.body.replace(added, `{"id":2,"name":"v2"}`))
  })
}
