import ./dates { march }

fn sample_topic(
  id: Str,
  minutes: Minutes,
  passed_over: Int = 0,
  due: time.Date = march(10),
  needs: List<Text> = [],
) -> Topic {
  Topic { id, title: "A topic", owner_id: "bo", due, needed_ids: needs, minutes, passed_over }
}

fn outline(agenda: Agenda) -> Text {
  left_out = agenda.left_out.map(left => "{left.topic.id}:{left.reason.name}")
  "{agenda.topics.map(topic => topic.id).join(" ")} | {left_out.join(" ")}"
}

expect build([], [], march(1), 30, Map()) == Agenda {}

test "the most passed over goes first, then the first due, and then the oldest" {
  far_off = time.Date.parse("9999-12-31") else never
  topics = [
    sample_topic("b", 5),
    sample_topic("a", 5),
    sample_topic("c", 5, due: march(2)),
    sample_topic("d", 5, passed_over: 1),
    sample_topic("e", 5, passed_over: 2, due: far_off),
  ]

  expect outline(build(topics, [], march(1), 60, Map())) == "e d c a b | "
}

test "an agenda may fill its meeting, but not go a minute over" {
  topics = [sample_topic("a", 20), sample_topic("b", 10)]
  expect outline(build(topics, [], march(1), 30, Map())) == "a b | "
  expect outline(build(topics, [], march(1), 29, Map())) == "a | b:no_time"
}

test "an item that's too long doesn't hold up the shorter ones behind it" {
  topics = [sample_topic("a", 45, passed_over: 9), sample_topic("b", 10)]
  expect outline(build(topics, [], march(1), 30, Map())) == "b | a:no_time"
}

test "one missing person leaves an item out, and it then takes no time" {
  topics = [
    sample_topic("a", 30, needs: ["ann", "cy"]),
    sample_topic("b", 30, needs: ["ann"]),
    sample_topic("c", 99, needs: ["cy"]),
  ]

  expect outline(build(topics, ["ann"], march(1), 30, Map())) == "b | a:absence c:absence"
}

test "what's put off takes no time, and is listed earliest date first and then oldest" {
  topics = [
    Topic { ..sample_topic("d", 5, passed_over: 9), not_before: march(9) },
    Topic { ..sample_topic("c", 99, due: march(9)), not_before: march(9) },
    Topic { ..sample_topic("b", 5, needs: ["cy"]), not_before: march(9) },
    Topic { ..sample_topic("e", 5), not_before: march(8) },
    sample_topic("a", 5),
  ]

  for (day, expected, put_off) in [
    (7, "a | ", "e b c d"),
    (8, "a | e:no_time", "b c d"),
    (9, "d | c:no_time a:no_time b:absence e:no_time", ""),
  ] {
    built = build(topics, [], march(day), 5, Map())
    expect outline(built) == expected and built.put_off.map(topic => topic.id).join(" ") == put_off
  }
}

test "given minutes decide what fits, but not the order, and leave each topic as it is" {
  topics = [sample_topic("a", 20), sample_topic("b", 10), sample_topic("c", 15)]
  for (id, minutes, expected) in [
    ("a", 5, "a b c | "),
    ("a", 6, "a b | c:no_time"),
    ("a", 21, "a | b:no_time c:no_time"),
    ("a", 480, "b c | a:no_time"),
    ("c", 1, "a b | c:no_time"),
  ] {
    var given = GivenMinutes()
    given[id] = minutes
    built = build(topics, [], march(1), 30, given)
    expect outline(built) == expected and built.candidates().all(topic => topics.has(topic))
  }
}
