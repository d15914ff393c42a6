expect Journey.read("1@-100,3650@200,07@32.55")?.legs == [
  Leg { days: 1, temperature: -100 },
  Leg { days: 3650, temperature: 200 },
  Leg { days: 7, temperature: 32.55 },
]

test "a journey has at most 20 legs" {
  expect Journey.read("1@30" + ",1@30".repeat(19))?.legs.size == 20
  expect Journey.read("1@30" + ",1@30".repeat(20)) is none
}

test "one bad leg spoils a journey" {
  bad = each(
    "",
    "7",
    "7@",
    "@30",
    "7@30@30",
    "7@30;7@30",
    " 7@30",
    "7 @30",
    "7@ 30",
    "7@30 ",
    "0@30",
    "3651@30",
    "-7@30",
    "+7@30",
    "7.5@30",
    "7.0@30",
    "1e1@30",
    "18446744073709551617@30",
    "7@200.01",
    "7@-100.01",
    "7@30.555",
    "7@30C",
    "7@nan",
    "7@inf",
    "7@1e99",
  )

  expect Journey.read(each("{bad}", "1@30,{bad}", "{bad},1@30")) is none
}

test "any journey is read back from its text" (journey: Journey) {
  expect Journey.read("{journey}") == journey
}

expect Leg { days: 1, temperature: 24.99 }.counted_at(25) == 25
expect Leg { days: 1, temperature: 25.01 }.counted_at(25) == 25.01

test "a life that ends with a leg runs out in the next one, if there is one" {
  journey = Journey { legs: [Leg { days: 10, temperature: 30 }, Leg { days: 5, temperature: 5 }] }
  expect [0, 9, 10, 14, 15, 16].map(life => journey.arrival(life))
    == [:runs_out(1), :runs_out(1), :runs_out(2), :runs_out(2), :left(0), :left(1)]
}
