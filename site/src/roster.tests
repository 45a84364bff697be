fn lifter(name: Str, coach: Str = "") -> Lifter { Lifter { name, coach, snatch: 80, jerk: 100 } }

test "a roster is in order of name" {
  roster = Roster.from([lifter("Cy"), lifter("Al"), lifter("Bo")]) else panic("it's valid")
  expect roster.lifters.map(it => it.name) == ["Al", "Bo", "Cy"]
}

test "a roster has 1 to 40 lifters" {
  size = each(0, 1, 40, 41)
  roster = Roster.from(List.filled_by(size, i => lifter("Lifter {i}")))
  expect (roster is not none) == (size == 1 or size == 40)
}

expect Roster.from([lifter("Al"), lifter("Bo"), lifter("Al", coach: "Kim")]) is none
expect Roster.from([lifter("Al"), lifter("Bo"), lifter("al")]) is none

test "teams ignore capitals, and lifters with no coach aren't a team" {
  lifters = [lifter("Di", coach: "KIM"), lifter("Al", coach: "Kim"), lifter("Bo"), lifter("Cy")]
  expect Roster.from(lifters)?.teams() == [Team { coach: "Kim", members: [0, 3] }]
}
