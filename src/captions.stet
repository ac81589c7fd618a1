// The captions as tables, which are safe to open in a spreadsheet.
import csv
import ./library { Library, Picture }

// It has a row for every picture that the service has ever listed. `file` and `sha256` are empty
// for a picture whose original isn't here, though a removed one falls back on an earlier version.
pub fn table_of(library: Library) -> Text {
  var sheet = csv.Writer.for_people(',')
  sheet.write_row(["file", "name", "caption", "on_service", "id", "sha256"])
  for id, picture in library.pictures {
    best = picture.best_file()
    sheet.write_cell(if best is some(file) { "pictures/{file.name}" } else { "" })
    sheet.write_cell(picture.name)
    sheet.write_cell(picture.caption)
    sheet.write_cell(if picture.is_removed { "no" } else { "yes" })
    sheet.write_cell(id)
    sheet.write_cell(if best is some(file) { file.original.sha256 } else { "" })
    sheet.end_row()
  }

  text_of(sheet)
}

// The table for one folder of an export, from each of its pictures and that picture's file there.
pub fn table_for_export(rows: [(Picture, Text?)]) -> Text {
  var sheet = csv.Writer.for_people(',')
  sheet.write_row(["position", "file", "name", "caption"])
  for at, (picture, file) in rows {
    sheet.write_cell("{at + 1}")
    sheet.write_cell(file else "")
    sheet.write_cell(picture.name)
    sheet.write_cell(picture.caption)
    sheet.end_row()
  }

  text_of(sheet)
}

fn text_of(take sheet: csv.Writer) -> Text {
  "\u{feff}{sheet.take_text()}"  // Without this mark, Excel doesn't read it as UTF-8.
}
