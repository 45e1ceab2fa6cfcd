// The results as a spreadsheet, with a row for each line of the chart.
import browser
import csv
import icons { Icon }
import ../../share/comparison { Contrast }
import ../../src/viewing { Results }

pub view DownloadButton(results: Results) {
  <button class="ghost" on.click={Files.download(File([sheet_of(results)], "results.csv"))}>
    <Icon name={icons.download}/>
    "Download CSV"
  </button>
}

const headings: List<Text> = [
  "Outcome", "People in A", "Out of (A)", "People in B", "Out of (B)", "Gap in points (B less A)",
  "Range from", "Range to", "Wording A", "Wording B", "Kind",
]

fn sheet_of(results: Results) -> Text {
  var sheet = csv.Writer.for_people(',', [:words])
  sheet.write_row(headings)
  for (line, kind) in lines_with_kinds(results) {
    sheet.write_row(cells_of(line) + [Text(results.wordings.a), Text(results.wordings.b), kind])
  }

  // Excel needs this mark to read the file as UTF-8.
  "\u{feff}{sheet.take_text()}"
}

fn lines_with_kinds(results: Results) -> List<(Contrast, Text)> {
  (tally, outcome) = (results.tally, results.plan.outcome)
  var lines = List<(Contrast, Text)>()
  if outcome is some(planned) {
    lines.push((comparison.main_outcome(tally, planned), "Main outcome"))
  }

  for i, line in comparison.choices(tally) {
    is_part = outcome?.choice_ids.has(tally.choices[i].id) == true
    lines.push((line, if is_part { "Choice in main outcome" } else { "Choice" }))
  }

  lines.push((comparison.abandonment(tally), "No answer"))
  lines
}

fn cells_of(line: Contrast) -> List<Text> {
  (a, b) = (line.shares.a, line.shares.b)
  counts: List<Text> = [line.label, "{a.people}", "{a.whole}", "{b.people}", "{b.whole}"]
  gap = line.gap else return counts + ["", "", ""]
  counts + ["{gap.points}", gap.low.to_fixed(1), gap.high.to_fixed(1)]
}
