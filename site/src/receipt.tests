import ./fixtures { best_moves, play_all }
import ./words { spell }

expect verdict(20, 10, 10) == :steal
expect verdict(20, 10, each(11, 15)) == :bargain
expect verdict(20, 10, each(16, 19)) == :fair
expect verdict(20, 10, each(20, 30)) == :fleeced
expect verdict(21, 10, 15) == :bargain and verdict(21, 10, 16) == :fair
expect verdict(20, 22, 22) == :steal

expect Verdict.bargain.star_text() == "★★☆"

test "a receipt lists what has been paid for, and adds it up" {
  var day = Day(8)
  play_all(edit day, "walk")
  day.start_over()
  day.take_tip()
  play_all(edit day, "BAND BALD")
  day.pay()
  play_all(edit day, best_moves[1])
  day.pay()
  play_all(edit day, best_moves[2])

  receipt = Receipt(day)
  expect receipt.lines.map(line => "{spell(line.agreed)} {line.paid}") == ["BALD 19", "RUNS 18"]
  expect receipt.lines.map(line => line.help()) == ["2 tries, with a tip", ""]
  expect (receipt.asked, receipt.paid, receipt.best) == (23 + 27, 19 + 18, 11 + 18)
}
