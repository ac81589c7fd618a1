// Writes the files that describe the copy. They're all made afresh from the record.
import ./captions
import ./catalog { Id }
import ./home { Home }
import ./library { Library }
import ./names
import ./pages
import ./problem { Problem }
import ./report

// Saves the record, and then all that's made from it.
pub fn save_all(folder: Home, library: Library, problems: Map<Id, Problem>) {
  // A report only calls the copy complete once the captions and pages are safely on the disk.
  claim before Home.save_summary(_, summary, _) {
    if summary is :report and report.is_complete(library) {
      Home.save_summary(summary: :captions) returned _
        and after write_indexes(_, _) returned _ { Home.sync_pages_and_summaries returned _ }
        and write_indexes returned _
    }
  }

  folder.save(library)
  report_text = report.text(library, problems, Clock.now())

  // Bad news goes first, in case the last report called the copy complete.
  if not report.is_complete(library) { folder.save_summary(:report, report_text) }
  folder.save_summary(:captions, captions.table_of(library))
  write_indexes(folder, library)
  folder.sync_pages_and_summaries()
  folder.save_summary(:report, report_text)
}

// Saves just the pages, for a run that hasn't listed the library.
pub fn save_pages(folder: Home, library: Library) {
  write_indexes(folder, library)
  folder.sync_pages_and_summaries()
}

fn write_indexes(folder: Home, library: Library) {
  // None of her own files in albums/ is overwritten or removed.
  claim before Home.save_page(_, name, _) {
    last Home.list_albums returned files
      and not files.others.any(other => names.is_same(other, name))
  }

  claim before Home.remove_page(_, name) {
    last Home.list_albums returned files and files.pages.has(name)
  }

  in_albums = folder.list_albums()
  page_names = pages.name_pages(library, in_albums.others)

  // This comes first, since on some disks a title that only changed case names the same file.
  current = Set.of(page_names.values())
  for name in in_albums.pages {
    if not current.has(name) { folder.remove_page(name) }
  }

  for id, album in library.albums {
    folder.save_page(page_names[id], pages.album_page(library, page_names, album))
  }

  folder.save_summary(:front_page, pages.front_page(library, page_names))
}
