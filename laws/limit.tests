import ../bits { Bits }
import ../helpers { too_long }

test "the laws about any calls return for a line that sticks twice" {
  stuck = Bits.parse("01111110 {"0".repeat(1000)}")
  calls: List<Call> = [:push(stuck), :cut_short, :finish, :push(stuck)]
  (reports, unlimited) = with_and_without_limit(calls, :finish, accepts_damaged: false, limit: 2)
  expect unlimited == [Report { offset: 8, end: 1008, ending: :cut_short, contents: :dropped }]
  expect reports == [too_long(8, 1008, :cut_short, 125, :withheld)]

  var link = Deframer.new(each(2, 200))
  _ = link.push(stuck)
  expect overflowing_foretells_the_cut(link)
}
