// The head-to-head records as a file to keep or pass on.
import browser { File }
import csv
import icons { Icon }
import ../../src/results { Survey }
import ./records { Records }

pub view DownloadButton(title: Str, survey: Survey) {
  if survey.findings.any(findings => findings.scores is none) { return }
  <p>
    <button on.click={Files.download(File([as_csv(survey)], "{title}.csv"))}>
      <Icon name={icons.download}/>"Download as a spreadsheet"
    </button>
  </p>
}

// Each question has a row for each pair, including those with no comparison.
fn as_csv(survey: Survey) -> Text {
  names = Map.of(survey.varieties, variety => (variety.letter, variety.name else ""))
  var sheet = csv.Writer.for_people(',', [:words, :words, :words])
  sheet.write_row(["Question", "Variety", "Against", "Won", "Lost"])
  for findings in survey.findings {
    records = Records.of(findings)
    for pair in findings.pairs {
      (won, lost) = records.won_and_lost(pair.one, pair.other)
      sheet.write_row([
        findings.question.name,
        names[pair.one],
        names[pair.other],
        "{won}",
        "{lost}",
      ])
    }
  }

  // Excel needs this mark to read the file as UTF-8.
  "\u{feff}{sheet.take_text()}"
}
