import sim
import tasks

const ten_digits = Plan { shortest: 10, longest: 10 }

expect ten_digits.find_flaw("2125550123") is none
expect ten_digits.find_flaw("") == :too_short
expect ten_digits.find_flaw("911") == :too_short
expect ten_digits.find_flaw("212555012") == :too_short
expect ten_digits.find_flaw("12125550123") == :too_long

test "a plan with several lengths takes each of them, and no other" {
  plan = Plan { shortest: 7, longest: 9 }
  expect plan.find_flaw("5".repeat(6)) == :too_short
  expect plan.find_flaw("5".repeat(each(7, 8, 9))) is none
  expect plan.find_flaw("5".repeat(10)) == :too_long
}

// Each of these has ten bytes. The characters / and : are next to the digits in ASCII.
test "the right length isn't enough" {
  dialed = each("+212555012", "*672125550", "212 555012", "212555012/", "212555012:", "٢١٢٥٥")
  expect ten_digits.find_flaw(dialed) == :not_digits
}

test "making a plan with no valid length, or with a length below one, panics" {
  (shortest, longest) = each((10, 9), (1, 0), (0, 0), (0, 10), (-1, 10))
  sim.allow_panics(1)
  expect tasks.isolated(() => Plan { shortest, longest }) fails tasks.StopReport {
    reason: :panic,
    ..,
  }
}
