// The table that `peaks` prints.
import unicode
import ./peaks { Integration }
import ./runs { Settings }
import ./wording { area_text, purity_text, seconds }

pub fn text_of(integration: Integration, settings: Settings) -> Text {
  var rows: List<List<Text>> = [["From (s)", "To (s)", "Area (µV·s)"]]
  main = integration.find_peak_at(settings.criterion.main_peak_at)
  for index, peak in integration.peaks {
    var row: List<Text> = [
      seconds(peak.start, settings),
      seconds(peak.end, settings),
      area_text(integration.area(peak)),
    ]
    if main == index { row.push("main peak") }
    rows.push(row)
  }

  rows.push(["Total", "", area_text(integration.tally.total)])
  purity = purity_text(settings.criterion.purity(integration), settings.criterion)
  unicode.format_table(rows, [:right, :right, :right]) + "Purity: {purity}\n"
}
