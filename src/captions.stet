// The captions as a table, with a row for every picture that the service has ever listed.
import csv
import ./library { Library }

// `file` and `sha256` are empty for a picture whose original isn't here.
pub fn table_of(library: Library) -> Text {
  var sheet = csv.Writer.for_people(',')
  sheet.write_row(["file", "name", "caption", "on_service", "id", "sha256"])
  for id, picture in library.pictures {
    file = picture.file()
    sheet.write_cell(if file is some(name) { "pictures/{name}" } else { "" })
    sheet.write_cell(picture.name)
    sheet.write_cell(picture.caption)
    sheet.write_cell(if picture.is_removed { "no" } else { "yes" })
    sheet.write_cell(id)
    sheet.write_cell(if file is none { "" } else { picture.original.sha256 })
    sheet.end_row()
  }

  "\u{feff}{sheet.take_text()}"  // Without this mark, Excel doesn't read it as UTF-8.
}
