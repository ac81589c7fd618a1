// Writes the files that describe the copy. They're all made afresh from the record.
import ./home { Home }
import ./library { Library }
import ./pages

pub fn write_indexes(folder: Home, library: Library) {
  in_albums = folder.list_albums()
  page_names = pages.name_pages(library, in_albums.others)

  // This comes first, since on some disks a title that only changed case names the same file.
  current = Set.of(page_names.values())
  for name in in_albums.pages {
    if not current.has(name) { folder.remove_page(name) }
  }

  for id, album in library.albums {
    folder.save_page(page_names[id], pages.album_page(library, page_names, album))
  }

  folder.save_summary(:front_page, pages.front_page(library, page_names))
}
