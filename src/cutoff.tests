// Of the 16 words, 1 scores 4, 3 reach 3, 4 reach 2, 8 reach 0, 12 reach -1 and all reach -4.
const ya = Motif { name: "ya", columns: [[-2, 1, -2, 2], [2, -2, 1, -2]] }

fn cutoff_at(rate: Str, motif: Motif = ya, background: Background = Background.uniform()) -> Int? {
  calibrate(motif, background, fraction.parse_chance(rate) else panic("not a chance")).cutoff
}

test "a tail chance that equals the rate meets it, and one just above doesn't" {
  expect cutoff_at("3/16") == 3
  expect cutoff_at("0.18749999999999999999999999") == 4
}

test "tied words are let in together or not at all" { expect cutoff_at("2/16") == 4 }

test "the cutoff is a score that some word has" {
  // 1 has the same tail as 2, and so have -5 and -4.
  expect cutoff_at("1/4") == 2
  expect cutoff_at("1") == -4
}

test "there's no cutoff if even the best score is too likely" {
  expect cutoff_at(each("0", "0.0624")) is none
  expect cutoff_at("0.999", Motif { name: "flat", columns: [[5, 5, 5, 5]] }) is none
}

test "a score is attainable even if the background lacks its letters" {
  expect cutoff_at("0", ya, Background { at_pairs: 0, gc_pairs: 9 }) == 3
}
