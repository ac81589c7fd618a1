// The indexes: a front page, and a page for each album with its pictures in order.
import markup
import ./catalog { Contents, Id }
import ./library { Album, Library, Picture }
import ./names { Names }

const style: Html = embed "style.html"
const shown_by_browsers: List<Text> = ["jpg", "jpeg", "png", "gif", "webp", "avif"]

// `root` leads from the page that's being written to the top of the copy.
type Site { library: read Library, page_names: read Map<Id, Text>, root: Href }

// The name of each album's page in albums/. If titles clash, the album that was seen first keeps
// the plain name.
pub fn name_pages(library: Library, in_use: [Text]) -> Map<Id, Text> {
  claim are_free(result, in_use)

  var taken = Names.of(in_use), page_names = Map<Id, Text>()
  for id, album in library.albums {
    invariant every name in in_use { taken.has(name) }
    invariant every _, name in page_names { taken.has(name) }
    invariant are_free(page_names, in_use)

    page_names[id] = taken.reserve(names.for_page(album.title))
  }

  page_names
}

// No page has the name of a file that's in use, or of another page.
spec fn are_free(page_names: Map<Id, Text>, in_use: [Text]) -> Bool {
  every id, name in page_names {
    not in_use.any(other => names.is_same(other, name))
      and every other_id, other in page_names { id == other_id or not names.is_same(name, other) }
  }
}

pub fn front_page(library: Library, page_names: Map<Id, Text>) -> Text {
  Site { library, page_names, root: "./" }.page("Library", library.top)
}

pub fn album_page(library: Library, page_names: Map<Id, Text>, album: Album) -> Text {
  Site { library, page_names, root: "./../" }.page(title_of(album), album)
}

fn title_of(album: Album) -> Text {
  if album.title.is_blank() { "Untitled" } else { album.title }
}

fn Site.page(self, title: Str, album: Album) -> Text {
  notice: Html = if album.is_removed {
    "<p class='notice'>This album is no longer on the service.</p>\n"
  } else {
    ""
  }

  doubt: Html = if @library.gaps.garbled.is_empty() {
    "<h2>Removed, or moved to an album that couldn't be listed</h2>"
  } else {
    "<h2>Not found in the catalog, which has entries that can't be read</h2>"
  }

  unseen: Html = @former(doubt, album, is_removed: false)
  removed: Html = @former("<h2>No longer on the service</h2>", album, is_removed: true)

  page: Html = """
    <!doctype html>
    <meta charset="utf-8">
    <meta name="viewport" content="width=device-width">
    <title>{title}</title>
    {style}
    <nav><a href="{@root}/index.html">Library</a> <a href="{@root}/report.txt">Report</a></nav>
    <h1>{title}</h1>
    {notice}{@contents(album.contents)}{unseen}{removed}
    """
  page.into_text()
}

fn Site.former(self, heading: Html, album: Album, is_removed: Bool) -> Html {
  contents = @library.former_part(album, is_removed)
  if contents == Contents {} { "" } else { "{heading}\n{@contents(contents)}" }
}

fn Site.contents(self, contents: Contents) -> Html {
  albums = contents.albums.map(id => @album_item(id))
  pictures = contents.pictures.map(id => @picture_item(@library.pictures[id]))
  "<ul>\n{albums}</ul>\n<ol>\n{pictures}</ol>\n"
}

fn Site.album_item(self, id: Id) -> Html {
  album = @library.albums[id]
  var counts = album.contents.pictures.size.with_noun("picture", "pictures")
  if not album.contents.albums.is_empty() {
    counts += ", {album.contents.albums.size.with_noun("album", "albums")}"
  }

  "<li><a href='{@root}/albums/{@page_names[id]}'>{title_of(album)}</a> <small>{counts}</small></li>\n"
}

fn Site.picture_item(self, picture: Picture) -> Html {
  earlier = picture.earlier_files().map(file => @earlier_version(file.name))
  "<li>{@tile(picture)}<p>{picture.caption}</p><p><small>{picture.name}{earlier}</small></p></li>\n"
}

fn Site.earlier_version(self, file: Str) -> Html {
  " · <a href='{@root}/pictures/{file}'>earlier version</a>"
}

fn Site.tile(self, picture: Picture) -> Html {
  file = picture.latest_file()?.name
    else return "<span class='tile notice'>Missing: see the report</span>"
  address: Href = "{@root}/pictures/{file}"
  if shown_by_browsers.has((file.cut_last('.').1 else "").lower_ascii()) {
    "<a href='{address}'><img loading='lazy' src='{address}' alt='{picture.name}'></a>"
  } else {
    "<a class='tile' href='{address}'>{file}</a>"
  }
}
