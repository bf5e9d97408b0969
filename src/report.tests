import ./helpers { evening_of }
import ./what_if { Correction }

test "what's said about the winners" {
  night = evening_of(2, "")
  expect verdict(night, :decides([Correction { line: 7, score: 50 }], [1]))
    .ends_with("With line 7 corrected to +50 first, it changes them to Pair 2 (pair 2).")
  expect verdict(night, :cannot_decide).starts_with("It can't change the winners")
  expect verdict(night, :waits_for([7, 9])).contains("once line 7 and line 9 are mended.")
  expect verdict(night, :unknown(0)).ends_with("too many queries to try them together.")
  expect verdict(night, :unknown(2)).ends_with("up to 2 of the others. More at once weren't tried.")
}
