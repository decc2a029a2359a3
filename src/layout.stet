// Lays out tables, sentences and figures in the same way for both reports. A name from the files
// may hold control characters, so it has to be printed through `grid` or `sentences`.
import unicode
import ./balance { Verdict }
import ./campus { Campus, PlaceId }
import ./units { Rupees }
import ./usage { Percent }

pub fn join_sections(sections: [Text]) -> Text {
  sections.filter(section => not section.is_empty()).join("\n")
}

// Lines up the columns: those listed in `words` on the left, and the numbers on the right.
pub fn grid(rows: [List<Text>], words: [Int]) -> Text {
  alignments = List.filled_by(rows[0].size, column => {
    if words.has(column) { unicode.Align.left } else { unicode.Align.right }
  })

  unicode.format_table(rows, alignments)
}

// Puts each sentence on a line. Only `format_table` cleans a name just as it's cleaned in a table:
// `printf.replace_control_chars` would show the invisible direction marks that this leaves out.
pub fn sentences(lines: [Text]) -> Text { unicode.format_table(lines.map(line => [line]), []) }

pub fn name_of(site: Campus, zones: [PlaceId]) -> Text {
  zones.map(zone => site.places[zone].name).join(" + ")
}

pub table verdict_text(verdict: Verdict) -> Str {
  :flagged          => "FLAGGED"
  :surplus          => "surplus: check meters and slips"
  :unchecked        => "unchecked"
  :within_tolerance => "within tolerance"
}

pub fn rupees_text(amount: Rupees?) -> Text {
  amount.map(rupees => rupees.text().with_commas()) else "-"
}

pub fn percent_text(share: Percent?) -> Text { share.map(known => "{known}%") else "-" }
