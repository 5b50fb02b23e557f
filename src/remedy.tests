import ./samples { Sample, SampleBan, model_allowed, model_separates, sample_cell, short_study }
import ./study { Factor }
import ./study_file

fn remedy_for(study: Study) -> Remedy {
  table = Table(study.design())
  comparison = study.questions[0].comparison
  suggest(study, table, Choices(table, study.bans, [], [comparison]), comparison)
}

// Writes the suggested groups as `short_study` reads them.
fn suggestion(groups: Str, rest: Str) -> Text {
  study = short_study(groups, rest)
  :add(addition) = remedy_for(study) else return "hopeless"
  names = cells_of(addition.added)
    .map(cell => Factor.all.map(factor => study.names.of(factor)[cell.of(factor)]).join(""))
  names.join(" ")
}

test "bans push a suggestion to other sites, and then to spare ones" {
  ask = "compare B - A\nforbid N B *\n"
  expect suggestion("NA1 SB1", "compare B - A") == "NB1"
  expect suggestion("NA1 SB1", ask) == "SA1"
  expect suggestion("NA1 SB1", ask + "forbid S A *") == "hopeless"
  expect suggestion("NA1 SB1", ask + "forbid S A *\nsites E") == "EA1 EB1"
  expect suggestion("NA1 SB1", ask + "forbid S A *\ntreatments C") == "NC1 SC1"
  expect suggestion("NA1 SB1", ask + "forbid * * *\nsites E") == "hopeless"
}

test "suggestions are allowed, enough and all needed, and none is missed" (
  sample: Sample,
  bans: List<SampleBan>,
) {
  contrast = sample.contrast()
  if model_separates(sample.cells(), contrast) { return }
  study = study_file.read(sample.text() + bans.map(ban => ban.text()).join(""))
  allowed = model_allowed(bans)
  match remedy_for(study) {
    :hopeless(_) => expect not model_separates(sample.cells() + allowed, contrast)
    :add(addition) => {
      added = cells_of(addition.added).map(cell => sample_cell(study, cell))
      expect added.all(cell => allowed.has(cell))
      expect model_separates(sample.cells() + added, contrast)
      for left_out in added {
        expect not model_separates(
          sample.cells() + added.filter(cell => cell != left_out),
          contrast,
        )
      }
    }
  }
}

test "the check refuses a tangle that an allowed group would show" {
  study = short_study("NA1 SB1", "compare B - A\nforbid N B *\nforbid S A *")
  comparison = study.questions[0].comparison
  tangle = tangles.find(Table(study.design()), comparison)[0]
  expect check_hopeless(study.design(), study.bans, comparison, tangle)
  expect not check_hopeless(study.design(), study.bans[..1], comparison, tangle)
}
