// The results as a spreadsheet, with a row for each line of the chart.
import browser
import csv
import icons { Icon }
import ../../share/comparison { Contrast }
import ../../src/viewing { Results }

pub view DownloadButton(results: Results) {
  <button class="ghost" on.click={Files.download(File([sheet_of(results)], "results.csv"))}>
    <Icon name={icons.download}/>
    "Download CSV"
  </button>
}

const headings: List<Text> = [
  "Outcome", "People in A", "Out of (A)", "People in B", "Out of (B)", "Gap in points (B less A)",
  "Range from", "Range to", "Wording A", "Wording B",
]

fn sheet_of(results: Results) -> Text {
  var sheet = csv.Writer.for_people(',', [:words])
  sheet.write_row(headings)
  for line in comparison.choices(results.tally) + [comparison.abandonment(results.tally)] {
    sheet.write_row(cells_of(line) + [Text(results.wordings.a), Text(results.wordings.b)])
  }

  // Excel needs this mark to read the file as UTF-8.
  "\u{feff}{sheet.take_text()}"
}

fn cells_of(line: Contrast) -> List<Text> {
  (a, b) = (line.shares.a, line.shares.b)
  counts: List<Text> = [line.label, "{a.people}", "{a.whole}", "{b.people}", "{b.whole}"]
  gap = line.gap else return counts + ["", "", ""]
  counts + ["{gap.points}", gap.low.to_fixed(1), gap.high.to_fixed(1)]
}
