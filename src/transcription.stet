// What it means for a study to say just what its file says. Nothing here runs.
//
// The reader turns names into numbers. These rules turn each number back into a name, and compare
// that with the word that was written.
import ./study { Ban, ByFactor, Factor, Group, Study }
import ./study_file { Keyword, Line }
import ./words { Word }

pub type Names = ByFactor<List<Text>>

pub spec fn transcribes(plan: Study, lines: [Line]) -> Bool {
  are_distinct(plan.names)
    and are_the_names(plan.names, lines)
    and are_the_groups(plan.names, plan.groups, lines)
    and are_the_bans(plan.names, plan.bans, lines)
}

// No name has two numbers.
pub spec fn are_distinct(names: Names) -> Bool {
  every factor: Factor {
    every level, name in names.of(factor) {
      every other in 0..level { names.of(factor)[other] != name }
    }
  }
}

// The names of one factor that a line brings into the study.
pub spec fn declares(line: Line, factor: Factor, name: Str) -> Bool {
  (column, keyword) = match factor {
    :site => (0, Keyword.sites)
    :treatment => (1, Keyword.treatments)
    :period => (2, Keyword.periods)
  }

  if line.keyword is :group {
    column < line.words.size and line.words[column].text == name
  } else {
    line.keyword == keyword and any word in line.words { word.text == name }
  }
}

// No spare level is lost, and none is invented.
pub spec fn are_the_names(names: Names, lines: [Line]) -> Bool {
  every factor: Factor {
    every name: Text {
      names.of(factor).has(name) == any line in lines { declares(line, factor, name) }
    }
  }
}

pub spec fn lines_of(keyword: Keyword, lines: [Line]) -> [Line] {
  lines.filter(line => line.keyword == keyword)
}

pub spec fn is_called(names: [Text], level: Int, word: Word) -> Bool {
  0 <= level < names.size and names[level] == word.text
}

pub spec fn is_the_group(names: Names, group: Group, line: Line) -> Bool {
  line.words.size == 4
    and is_called(names.site, group.cell.site, line.words[0])
    and is_called(names.treatment, group.cell.treatment, line.words[1])
    and is_called(names.period, group.cell.period, line.words[2])
    and line.words[3].text.to_int() == group.size
    and group.line == line.number
}

pub spec fn are_the_groups(names: Names, groups: [Group], lines: [Line]) -> Bool {
  written = lines_of(:group, lines)
  groups.size == written.size
    and every index, group in groups { is_the_group(names, group, written[index]) }
}

pub spec fn is_wildcard(word: Word) -> Bool { word.text == "*" and not word.is_quoted }

pub spec fn is_called_or_any(names: [Text], level: Size?, word: Word) -> Bool {
  match level {
    some(named) => not is_wildcard(word) and is_called(names, named, word)
    none => is_wildcard(word)
  }
}

pub spec fn is_the_ban(names: Names, ban: Ban, line: Line) -> Bool {
  line.words.size == 3
    and is_called_or_any(names.site, ban.site, line.words[0])
    and is_called_or_any(names.treatment, ban.treatment, line.words[1])
    and is_called_or_any(names.period, ban.period, line.words[2])
}

pub spec fn are_the_bans(names: Names, bans: [Ban], lines: [Line]) -> Bool {
  written = lines_of(:forbid, lines)
  bans.size == written.size and every index, ban in bans { is_the_ban(names, ban, written[index]) }
}
