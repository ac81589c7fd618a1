// Two pictures whose files she damages, takes away and restores, and a plain model of what each run
// should make of that. It's written from NOTES.md, and calls none of the program's code.
import file_details
import server/scenarios { CommandResult, read_file, remove_file, write_file }
import ./fake_service { FakePicture, hash }
import ./model { Word }
import ./permissions { no_access, usual_file }
import ./visitor { caption_rows, files_in, page_at, read_report, text_of }

pub type PictureId = p | q

// One of the versions that have been saved, counting round and round.
pub type Pick = Int where 0 <= it <= 5

pub type Event =
  | replace(PictureId, Word)
  | remove_or_bring_back(PictureId)
  | withhold_or_release(PictureId)
  | damage(Pick, keeps_size: Bool)
  | lock_or_unlock(Pick)  // She takes away its read permission, or gives it back.
  | take_out(Pick)
  | restore(Pick, is_renamed: Bool)

// No two versions have the same bytes, but they all have the same size.
data Version {
  id: Text,
  bytes: Text,
  file: Text,
  is_lost: Bool = false,
  is_absent: Bool = false,
  is_pruned: Bool = false,  // It's then lost and absent too, but isn't missed.
  is_hers: Bool = false,    // She renamed the file, or put it back after it was pruned.
}

pub data FilesModel {
  pictures: Map<Text, FakePicture>,  // as the service has them
  latest: Map<Text, Text> = Map(),   // the bytes that each was last listed with
  versions: List<Version> = [],      // in the order that they were first saved
  locked: Set<Text> = Set(),
}

// The pictures have one name, so their files compete for it.
pub fn FilesModel.new() -> FilesModel {
  FilesModel {
    pictures: Map.of(
      PictureId.all,
      id => (copy id.name, FakePicture { name: "IMG.jpg", bytes: "{id} dawn", caption: "of {id}" }),
    ),
  }
}

pub fn FilesModel.listed(self) -> List<Text> { @pictures.keys().filter(id => not @is_removed(id)) }

fn FilesModel.is_removed(self, id: Str) -> Bool { @pictures[id].quirk is :gone }

pub fn FilesModel.apply(edit self, event: Event) {
  match event {
    :replace(id, word) => @pictures[id.name].bytes = "{id} {word}"
    :remove_or_bring_back(id) => {
      edit quirk = @pictures[id.name].quirk
      quirk = if quirk is :gone { :usual } else { :gone }
    }
    :withhold_or_release(id) => {
      edit quirk = @pictures[id.name].quirk
      if quirk is :usual { quirk = :preview_only } else if quirk is :preview_only { quirk = :usual }
    }
    :damage(pick, keeps_size) =>
      write_file(path_of(@picked(pick).file), if keeps_size { "??????" } else { "?" })
    :lock_or_unlock(pick) => {
      file = @picked(pick).file
      if not on_disk().has(file) { return }
      if @locked.has(file) { _ = @locked.swap_remove(file) } else { @locked.add(file) }
      mode = if @locked.has(file) { no_access } else { usual_file }
      file_details.chmod("home/pictures/{file}", mode)
    }
    :take_out(pick) => @take_out(@picked(pick).file)
    :restore(pick, is_renamed) => {
      version = @picked(pick)
      @take_out(version.file)
      write_file(
        path_of(if is_renamed { "Her {version.bytes}" } else { version.file }),
        version.bytes,
      )
    }
  }
}

fn FilesModel.picked(self, pick: Pick) -> Version { @versions[pick % @versions.size] }

fn path_of(file: Str) -> Text { "home/pictures/{file}" }

fn FilesModel.take_out(edit self, file: Str) {
  _ = @locked.swap_remove(file)
  if read_file(path_of(file)) is not none { remove_file(path_of(file)) }
}

// The bytes of each file in pictures/.
pub fn on_disk() -> Map<Text, Text> {
  Map.of(files_in("pictures"), file => (copy file, text_of("pictures/{file}")))
}

// Checks a run that has just ended. `before` is what was on the disk when it began.
pub fn FilesModel.expect_run(edit self, before: Map<Text, Text>, verify: Bool, exit_code: Int) {
  @look_over(before, verify)
  for id in @listed() { @latest[id] = @pictures[id].bytes }
  @expect_downloads(before)

  is_missing = @listed().any(id => @path_of_latest(id) is none)
  is_damaged = @versions.any(version => @needs_restoring(version))
  expect exit_code == if is_missing or is_damaged { 1 } else { 0 }
  expect (read_report().verdict == "The copy is complete.") == (exit_code == 0)
  @expect_lost_files_named()
  @expect_best_files_in_rows()
  @expect_only_good_files_offered()
}

fn FilesModel.look_over(edit self, disk: Map<Text, Text>, verify: Bool) {
  for edit version in @versions {
    found = disk.get(version.file)
    if found is none { version.is_absent = true }
    is_good = found == version.bytes and not @locked.has(version.file)
    if found?.size != version.bytes.size or (verify and not is_good) { version.is_lost = true }
  }

  for file, bytes in disk {
    if @is_in_use(file) or @locked.has(file) { continue }
    at = @versions.find_where(version => version.is_lost and version.bytes == bytes) else continue
    was = @versions[at]
    is_listed = not @is_removed(was.id) and @pictures[was.id].bytes == bytes
    if was.is_pruned and not @is_latest(was) and not is_listed { continue }
    is_hers = was.is_hers or was.is_pruned or file != was.file
    @versions[at] = Version { id: was.id, bytes, file, is_hers }
  }

  // What has an absent file's name is a bad copy of it, unless it's another original.
  for at in 0..@versions.size {
    file = @versions[at].file
    if disk.has(file) and not @is_in_use(file) and not @versions[at].is_pruned {
      @versions[at].is_absent = false
    }
  }
}

fn FilesModel.expect_downloads(edit self, before: Map<Text, Text>) {
  after = on_disk()
  expect before.all((file, bytes) => after.get(file) == bytes)

  new_files = after.filter((file, _) => not before.has(file))
  wanted = @listed().filter(id => @pictures[id].quirk is :usual and @path_of_latest(id) is none)
  expect new_files.values().sorted() == wanted.map(id => @latest[id])

  // A file that only she can bring back still has its name.
  for version in @versions.filter(version => not version.is_pruned) {
    if @is_removed(version.id) or not @is_latest(version) { expect not new_files.has(version.file) }
  }

  for file, bytes in new_files {
    version = Version { id: bytes[..1], bytes, file }
    match @versions.find_where(known => known.bytes == bytes) {
      some(at) => @versions[at] = version
      none => @versions.push(version)
    }

    // A version is numbered for good when it's first saved.
    number = @versions.filter(other => other.id == version.id).find(version)
    label = match number else panic("a version is unknown") {
      0 => ""
      earlier => " (version {earlier + 1})"
    }

    expect file.starts_with("IMG{label}") and file.contains("version") == not label.is_empty()
  }
}

fn FilesModel.expect_lost_files_named(self) {
  lines = @versions.filter(version => version.is_lost and not version.is_pruned).map(version => {
    state = if version.is_changed() { "changed" } else { "absent" }
    start = "pictures/{version.file} is {state} (id {version.id}"
    advice = if @needs_restoring(version) {
      ": restore it, or take it out of pictures/"
    } else {
      ""
    }

    if not @is_latest(version) { return "{start}, an earlier version){advice}" }
    if not @is_removed(version.id) { return "{start}, not yet downloaded again)" }
    "{start}, removed from the service){advice}"
  })

  reported = read_report().sections.get("Files that aren't as they were saved:") else []
  expect reported.sorted() == lines.sorted()
}

fn FilesModel.expect_best_files_in_rows(self) {
  expect caption_rows().size == 2
  for row in caption_rows() {
    here = @versions.filter(version => version.id == row.id and not version.is_lost)
    best = here.first_where(version => @is_latest(version))
      else if @is_removed(row.id) { here.last() } else { none }
    expect row.path == best.map(version => "pictures/{version.file}")
    expect row.sha256 == (best.map(version => hash(version.bytes)) else "")
  }
}

fn FilesModel.expect_only_good_files_offered(self) {
  page = page_at("index.html")
  tiles = Map.of(page.current.pictures + page.former.pictures, tile => (tile.caption, tile))
  for id in @pictures.keys() {
    tile = tiles["of {id}"]
    expect tile.path == @path_of_latest(id)

    earlier = @versions.filter(
      version => version.id == id and not version.is_lost and not @is_latest(version)
    )
    expect tile.earlier_versions == earlier.map(version => "pictures/{version.file}")
  }
}

// Checks a pruning that has just ended.
pub fn FilesModel.expect_pruning(edit self, before: Map<Text, Text>, run: CommandResult) {
  var deleted = List<Text>(), pruned = List<Int>(), left = 0
  for at, version in @versions {
    if version.is_pruned or @is_latest(version) { continue }
    has_name = before.has(version.file) and not (version.is_lost and @is_in_use(version.file))
    found = if @locked.has(version.file) { none } else { before.get(version.file) }
    if before.has(version.file)
        and not has_name
        and version.is_changed()
        and @is_all_lost(version.id) {
      left += 1
    } else if not has_name or found == @latest[version.id] {
      if @has_stray(before, version.bytes) { left += 1 } else { pruned.push(at) }
    } else if found == version.bytes and not version.is_hers and @has_latest(before, version.id) {
      deleted.push(version.file)
      pruned.push(at)
    } else {
      left += 1
    }
  }

  expect on_disk() == before.filter((file, _) => not deleted.has(file))
  expect run.stdout
    == deleted.sorted().map(file => "Deleted pictures/{file}\n").join("")
      + "Pruned {deleted.size}.\n"
  expect run.exit_code == min(left, 1) and run.stderr.lines().size == left

  for at in pruned {
    @versions[at] = Version { ..@versions[at], is_lost: true, is_absent: true, is_pruned: true }
  }

  @expect_only_good_files_offered()
}

// Whether a readable file that no version is using has those bytes.
fn FilesModel.has_stray(self, disk: Map<Text, Text>, bytes: Str) -> Bool {
  disk.any((file, found) => found == bytes and not @locked.has(file) and not @is_in_use(file))
}

// Whether a readable file has the picture's latest bytes, under a name that isn't another's.
fn FilesModel.has_latest(self, disk: Map<Text, Text>, id: Str) -> Bool {
  disk.any(
    (file, found) => found == @latest[id]
      and not @locked.has(file)
      and not @versions.any(other => other.id != id and other.file == file and not other.is_lost)
  )
}

fn FilesModel.is_latest(self, version: Version) -> Bool { @latest[version.id] == version.bytes }

fn FilesModel.is_in_use(self, file: Str) -> Bool {
  @versions.any(version => version.file == file and not version.is_lost)
}

// It's a changed file of a removed picture, and is its last version or else all that there is.
fn FilesModel.needs_restoring(self, version: Version) -> Bool {
  @is_removed(version.id)
    and version.is_changed()
    and (@is_latest(version) or @is_all_lost(version.id))
}

fn FilesModel.is_all_lost(self, id: Str) -> Bool {
  @versions.all(version => version.id != id or version.is_lost)
}

fn Version.is_changed(self) -> Bool { @is_lost and not @is_absent }

fn FilesModel.path_of_latest(self, id: Str) -> Text? {
  version =
    try @versions.first_where(version => version.bytes == @latest[id] and not version.is_lost)
  "pictures/{version.file}"
}
