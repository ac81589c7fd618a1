// How a download copes with a folder that's in use, partly unreadable or short of room.
import file_details
import system
import tasks
import server/scenarios { Peers, main_host, read_file, remove_file, set_peer, write_file }
import ./helpers/fake_service { FakeAlbum, Service, hash }
import ./helpers/permissions { no_access }
import ./helpers/runs { copy_home, run_until_hang, verify_home, with_service }
import ./helpers/scenes {
  has_large, large_bytes, large_size, record_path, with_large_picture, with_removed_picture,
  with_wedding,
}
import ./helpers/visitor { files_in, row_of, saved_pictures, text_of }

with scenarios, Peers = Service.sample()

// ## The folder

test "a damaged record is reported, and not overwritten" {
  with_service(() => {
    expect copy_home().exit_code == 0
    damaged = each("\{", `{"top": {"contents": {"pictures": ["unknown"]}}}`)
    write_file("home/.portfolio/library.json", damaged)
    run = copy_home()
    expect run.exit_code == 3 and run.stderr.contains("library.json is damaged")
    expect read_file("home/.portfolio/library.json") == damaged
  })
}

test "of several runs at once, one does the work and the others say that it's busy" {
  with_service(() => {
    set_peer("catalog", :slow(1s))
    runs = simulate(only: [], () => tasks.map_index(3, _ => copy_home()))
    expect runs.count(run => run.exit_code == 0) == 1
    expect runs.count(run => run.exit_code == 3 and run.stderr.contains("another run")) == 2
  })
}

// A network disk may make one in every folder.
test "someone else's folder among the parts doesn't stop a run" {
  with_service(() => {
    write_file("home/.portfolio/parts/@eaDir/thumbnail", "small")
    expect copy_home().exit_code == 0
  })
}

test "wherever someone else puts a folder, it's left alone and the copy is made" {
  with_service(() => {
    if each(false, true) { expect copy_home().exit_code == 0 }
    place = each(
      "@eaDir",
      ".portfolio/@eaDir",
      ".portfolio/parts/@eaDir",
      "albums/@eaDir",
      "albums/Trips.html",
      "pictures/@eaDir",
      "pictures/cat (version 2).jpg",
    )
    write_file("home/{place}/thumbnail", "a CAT")
    Peers.replace("cat", "a CAT")
    Peers.put_album("travel", FakeAlbum { title: "Trips", albums: ["iceland"] })
    expect copy_home().exit_code == 0 and text_of("{place}/thumbnail") == "a CAT"
  })
}

// ## Files that can't be read

test "an unreadable picture is downloaded again, and an unreadable file of hers is left alone" {
  with_wedding(() => {
    expect copy_home().exit_code == 0
    write_file("home/albums/notes.txt", "her own")
    file_details.chmod("home/pictures/IMG_0.jpg", no_access)
    file_details.chmod("home/albums/notes.txt", no_access)
    Peers.upload(5, "w")
    expect verify_home().exit_code == 0 and text_of("albums/notes.txt") == "her own"
    for name in ["IMG_0", "IMG_0 (2)"] { expect text_of("pictures/{name}.jpg") == "picture 0" }
    expect row_of("p0").path == "pictures/IMG_0 (2).jpg" and row_of("p5").path is not none
  })
}

// A removed picture, an earlier version, files of hers and a stopped run's leavings are all there,
// and a new picture is waiting.
fn with_every_kind_of_file(scene: fn()) {
  with_removed_picture(() => {
    Peers.replace("p0", "second")
    expect copy_home().exit_code == 0
    write_file("home/pictures/hers.jpg", "her photo")
    write_file("home/albums/notes.txt", "her own")
    write_file("home/.portfolio/parts/{hash("picture 5")}", each("pict", "picture 5"))
    Peers.upload(5, "w")
    scene()
  })
}

test "whichever file but the record can't be read, the new picture comes home" {
  with_every_kind_of_file(() => {
    paths = main_host().edit_disk(disk => disk.files.keys()).sorted()
    path = each(paths.filter(path => path != record_path))
    (before, verify) = (read_file(path), each(false, true))
    is_hers = path.starts_with("home/pictures/") or path.starts_with("home/albums/")

    // On a failing disk, even looking a name up may fail.
    is_hidden = is_hers and each(false, true)
    if is_hidden {
      main_host().edit_disk(disk => disk.denied.push(path))
    } else {
      file_details.chmod(system.any_path(path), no_access)
    }

    run = if verify { verify_home() } else { copy_home() }
    is_damaged = path == "home/pictures/IMG_1.jpg" and (verify or is_hidden)
    expect run.exit_code == if is_damaged { 1 } else { 0 }
    expect row_of("p5").path is some(saved) and text_of(saved) == "picture 5"
    if is_hers { expect read_file(path) == before }
  })
}

test "a stopped run's note that has lost its permissions doesn't stop its picture being saved again" {
  with_wedding(() => {
    expect run_until_hang(1) is none
    remove_file("home/pictures/IMG_0.jpg")
    for name in files_in(".portfolio/parts") {
      file_details.chmod("home/.portfolio/parts/{name}", no_access)
    }

    expect copy_home().exit_code == 0 and row_of("p0").path == "pictures/IMG_0.jpg"
  })
}

// ## A small disk

fn leave_free(bytes: Int) {
  main_host().edit_disk(disk => { disk.free_bytes = bytes })
}

fn leave_part(version: Str, size: Int) {
  write_file("home/.portfolio/parts/{hash(large_bytes(version))}", large_bytes(version)[..size])
}

test "a part of a replaced version doesn't keep the disk full for good" {
  with_large_picture(() => {
    leave_part("v0", 200_000)
    leave_free(200_000)
    _ = copy_home()
    expect copy_home().exit_code == 0 and has_large("large.tif", "v1")
  })
}

test "a whole part that an earlier run left doesn't need twice its room" {
  with_large_picture(() => {
    leave_part("v1", large_size)
    leave_free(100_000)
    expect copy_home().exit_code == 0 and has_large("large.tif", "v1")
  })
}

// The first run may find the disk full, but then it has to make room.
test "whatever parts are left, a disk with room for the copy gets it within two runs" {
  with_large_picture(() => {
    (stale, wanted) = (each(0, 100_000, large_size - 1), each(0, 100_000, large_size))
    leave_part("v0", stale)
    leave_part("v1", wanted)
    leave_free(max(large_size + 20_000 - stale - wanted, 0))
    _ = copy_home()
    expect copy_home().exit_code == 0 and has_large("large.tif", "v1")
    if wanted < large_size { expect Peers.range_starts.all(start => start >= wanted) }
  })
}

// On a FAT32 disk, it's 4 GB.
fn limit_files_to(bytes: Int) {
  main_host().edit_disk(disk => { disk.max_file_size = bytes })
}

test "a file that's too large for the disk doesn't hold up the others" {
  with_service(() => {
    Peers.replace("cat", large_bytes("v1"))
    limit_files_to(100_000)
    expect copy_home().exit_code == 1 and saved_pictures().size == 3
  })
}

type NearLimit = Int where 19_998 <= it <= 20_002
type NearLimits = List<NearLimit> where it.size <= 7

test "all that the disk can hold is saved, and the rest is reported until it can" (
  sizes: NearLimits,
) {
  with_service(() => {
    Peers.fill(count: sizes.size, size: 2)
    for at, size in sizes { Peers.replace("p{at}", "p{at}".pad_end(size)) }
    limit_files_to(20_000)
    expect copy_home().exit_code == if sizes.all(size => size <= 20_000) { 0 } else { 1 }
    for at, size in sizes {
      expect files_in("pictures").has("p{at}.jpg") == (size <= 20_000)
      expect text_of("report.txt").contains("(id p{at}): it's too large") == (size > 20_000)
    }

    limit_files_to(30_000)
    expect copy_home().exit_code == 0 and files_in("pictures").size == sizes.size
  })
}
