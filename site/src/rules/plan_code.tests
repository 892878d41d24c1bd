import ./samples { flat, random_tactics }

test "a code says who rides where, and for how long" {
  plan = read("echelon_left-135-F9E0D1C2B3A4", Road { stretches: [flat(100)] }) else panic("unread")
  tactics = plan[0]
  expect tactics.order == [:finn, :eyob, :dario, :camilo, :bastien, :anders]
  expect tactics.turns == [40, 30, 20, 10, 0, 90]
  expect tactics.formation == :echelon_left and tactics.effort == 135
}

test "a code ends in the number who keep together, and has no ending for Off" {
  (ending, together) = each(("", Together.off), ("-4", :four), ("-5", :five), ("-6", :six))
  (code, plan) = ("line-120-A3B3C3D3E3F3{ending}", [Tactics { ..Tactics(), together }])
  expect write(plan) == code
  expect read(code, Road { stretches: [flat(100)] }) == plan
}

test "any other ending is damaged" {
  ending = each("-3", "-7", "-0", "-04", "-4-4", "-", "-1", "-+4", "--4", "-4-", "-44", "4", "-4 ")
  expect read("line-120-A3B3C3D3E3F3{ending}", Road { stretches: [flat(100)] }) is none
}

test "a plan reads back as it was written" (first: u64, second: u64) {
  plan: Plan = [random_tactics(first), random_tactics(second)]
  expect read(write(plan), Road { stretches: [flat(100), flat(100)] }) == plan
}

test "a damaged code is refused" {
  code = each(
    "",
    "line-120-A3B3C3D3E3",
    "line-120-A3B3C3D3E3E3",
    "line-120-A3B3C3D3E3F3A3",
    "line-120-A3B3C3D3E3F",
    "line-120-A3B3C3D3E3é",
    "line-175-A3B3C3D3E3F3",
    "line-121-A3B3C3D3E3F3",
    "wedge-120-A3B3C3D3E3F3",
    "line-120-A3B3C3D3E3F3.line-120-A3B3C3D3E3F3",
  )
  expect read(code, Road { stretches: [flat(100)] }) is none
}
