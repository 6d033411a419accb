import ./models { changed }

// Reads builds such as "= u! = op?". The letters are the initials of the factors that were changed,
// and the mark says whether the result was the same, different or unknown.
fn builds(text: Str) -> List<Sample> {
  text.words().map(word => Sample {
    changes: changed(word),
    reading: if word.ends_with("=") {
      :same
    } else if word.ends_with("!") {
      :different
    } else {
      :unknown
    },
  })
}

fn verdicts(text: Str, in_effect: Str = "otup") -> List<(Label, Changes)> {
  judge(builds(text), changed(in_effect), 2).map(verdict => (verdict.label, verdict.changes))
}

test "a cause is blamed once the difference has come and gone in every round" {
  expect verdicts("= = u! = u! =") == [(:caused, changed("u"))]
  expect verdicts("= = u! = u! = p! = p! = otup!")
    == [(:caused, changed("u")), (:caused, changed("p"))]
  expect verdicts("= = o= t= u= p=") == []
  expect verdicts("") == []
}

test "anything short of that is unexplained" {
  history = each("u!", "u! =", "u! = u!", "u! u! = =", "u! = u=", "u! = u! ?", "u! = u? u! =")
  expect verdicts("= = {history}") == [(:unexplained, changed("u"))]
}

test "a factor that didn't take hold isn't blamed" {
  expect verdicts("= = o! = o! =", in_effect: "tup") == [(:unexplained, changed("o"))]
}

test "a baseline build that differs, however late, withdraws the blame" {
  expect verdicts(each("= !", "= = u! !", "= = u! = u! = p! !")) == [(:varies_on_its_own, baseline)]
}

test "an output that's erratic under one factor isn't blamed on another" {
  expect verdicts("= = u! = u! = p! = p=")
    == [(:unexplained, changed("u")), (:unexplained, changed("p"))]
}

test "factors are blamed together only if each is needed" {
  expect verdicts("= = o= u= otup! ou! = ou! =") == [(:caused, changed("ou"))]
  expect verdicts("= = o= u? ou! = ou! =") == [(:unexplained, changed("ou"))]
  expect verdicts("= = o= t= u= otu! = otu! =") == [(:unexplained, changed("otu"))]
  expect verdicts("= = otu! = otu! = ot= ou= tu=") == [(:caused, changed("otu"))]
}
