part of number

spec fn keeps_whole(kept: Int, digits: [u8]) -> Bool {
  exact = value_of_digits(digits, 10)
  0 <= kept < 2 * huge and (kept == exact or (kept >= huge and exact >= huge))
}

// Millionths that aren't exact are odd, so they can't be taken for a whole number.
spec fn keeps_places(kept: Int, digits: [u8]) -> Bool {
  scale = Int(10).power(digits.size)
  error = kept * scale - value_of_digits(digits, 10) * one
  0 <= kept < one and scale > 0 and (error == 0 or (kept % 2 == 1 and error.abs() < scale))
}

proof fn joining_keeps_the_side(before: [u8], after: [u8], whole: Int, places: Int) {
  require keeps_whole(whole, before), keeps_places(places, after)

  spec exact = magnitude_of(before, after)
  spec kept = whole * one + places
  claim every limit in 1 - huge..huge { (kept - limit * one).sign() == exact.side_of(limit) }
  claim if exact.part.abs() < huge * exact.whole {
    (kept * exact.whole - exact.part * one).abs() < exact.whole
  }
}

// Up to the sixth place nothing is lost, and after it the error stays under one millionth.
spec fn is_at_place(place: Int, kept: Int, digits: [u8]) -> Bool {
  exact = value_of_digits(digits, 10)
  if digits.size <= 6 {
    return place == Int(10).power(6 - digits.size) and kept == exact * place and kept + place <= one
  }

  extra = Int(10).power(digits.size - 6)
  place == 1
    and extra > 0
    and (kept * extra == exact or (kept % 2 == 1 and (kept * extra - exact).abs() < extra))
}

proof fn places_are_kept(place: Int, kept: Int, digits: [u8]) {
  require is_at_place(place, kept, digits), 0 <= kept < one
  claim keeps_places(kept, digits)

  if digits.size > 6 { power_of_sum(10, 6, digits.size - 6) }
}
