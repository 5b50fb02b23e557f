// cantell [--table] FILE
//
// Reads a planned study, and reports which of its comparisons can be separated.
import cli
import io
import system
import ./report
import ./review { Review }
import ./study_file

table Exit    | code: u8 {
  all_well    | 0
  falls_short | 1
  bad_input   | 2
  output_lost | 3
}

// Checks which comparisons of a planned study can be separated from differences between sites or
// periods. FILE, or standard input if it's -, has lines such as these:
//
//   group North Drug 1 40      a planned group's site, treatment, period and size
//   compare Drug - Placebo     a comparison, which may have coefficients, as in 1/2 Low
//   target 0.2 Drug - Placebo  a comparison, and the largest standard error that will do
//   forbid North Drug *        a site, treatment and period never to suggest, with * for any
//   cap North * * 60           the most patients that a suggestion may bring each combination to
//   batch 10                   suggestions add patients in whole batches of this size
//   periods 2 3                spare periods for suggestions, and likewise sites and treatments
//
// Exits with 0 if every comparison can be separated and every target is met, 1 if not, 2 for a
// mistake in FILE, and 3 if the report couldn't be written.
data Options {
  file: cli.FileOrDash,
  shows_table: Bool,  // print the design's table of effects too
}

Options is cli.Cli { file as "FILE", shows_table as "--table" }

fn main() -> u8 {
  // The study that's reviewed and reported is the one in the input.
  claim before Review.new(study) {
    any study_file.read(text) returned read {
      read == study and any io.Reader.read_all(_, _) returned bytes { bytes == text.bytes }
    }
  }

  claim before report.write(study, written, _) {
    any Review.new(reviewed) returned review { reviewed == study and review == written }
  }

  // With a report, the exit code is 0 if every verdict in it is separable and every target is met,
  // and otherwise 1.
  claim every report.write(_, review, _) returned text {
    is_all_well = every finding in review.findings {
      finding.answer is :separable(_) and finding.standing is none | :met(_)
    }

    if io.write_stdout failed _ {
      result == 3
    } else {
      io.printed() == text.bytes and result == if is_all_well { 0 } else { 1 }
    }
  }

  // A study that can be read gets a report. Without one the code is 2, unless it's left to the
  // command-line library, as it is for --help.
  claim report.write returned _ or study_file.read never returned _
  claim report.write returned _ or result == 2 or cli.read<Options> failed _

  options = cli.read<Options>("cantell") catch e { return cli.report(e) }
  bytes = io.reader_or_stdin(options.file.path()).read_all() catch e {
    return stop(:bad_input, "{e}")
  }

  text = bytes.utf8() else return stop(:bad_input, "the study isn't UTF-8 text")
  study = study_file.read(text) catch mistake {
    place = if mistake.line is some(line) { "line {line}: " } else { "" }
    return stop(:bad_input, place + mistake.message)
  }

  review = Review(study)

  // Other ways of printing would choose their own exit code if the reader has gone.
  io.write_stdout(report.write(study, review, options.shows_table)) catch e {
    return stop(:output_lost, "the report is incomplete: {e}")
  }

  if review.is_all_well() { Exit.all_well.code } else { Exit.falls_short.code }
}

fn stop(exit: Exit, message: Str) -> u8 {
  io.report(exit.code, "cantell: {system.unquoted_line(message)}")
}
