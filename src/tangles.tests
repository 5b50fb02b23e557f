import ./samples { short_study }

// Writes each tangle as its changes, such as "B:1 S:-1".
fn tangles_in(groups: Str, rest: Str) -> List<Text> {
  study = short_study(groups, rest)
  find(Table(study.design()), study.questions[0].comparison).map(tangle => {
    var changes = List<Text>()
    for factor in [Factor.treatment, Factor.site, Factor.period] {
      for level, change in tangle.of(factor) {
        if not change.is_zero() { changes.push("{study.names.of(factor)[level]}:{change}") }
      }
    }

    changes.join(" ")
  })
}

test "a tangle names the odd one out, wherever it's listed" {
  expect tangles_in(each("NA1 SB1 EB1 WB1", "SB1 EB1 WB1 NA1"), "compare B - A") == ["A:-1 N:1"]
  expect tangles_in(each("NA1 NB2 NB3 SA1 SB3", "SB3 NB2 NB3 SA1 NA1"), "compare B - A")
    == ["A:-1 1:1"]
}

test "a tangle can need a site and a period together" {
  expect tangles_in("NA1 NB2 SB1", "compare B - A") == ["B:1 S:-1 2:-1"]
}

test "spare levels and unrelated tangles aren't named" {
  expect tangles_in("NA1 SB1 EC2", "sites W\nperiods 3\ncompare B - A") == ["B:1 S:-1"]
}

test "a treatment that no group has is a tangle by itself" {
  expect tangles_in("NA1 SB1 EB1", "treatments C\ncompare C - B") == ["C:1"]
}
