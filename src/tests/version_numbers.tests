// The numbers that a picture's versions get in their files' names.
import json
import server/scenarios { Peers, remove_file, write_file }
import ./helpers/fake_service { FakePicture, Service, hash }
import ./helpers/runs { copy_home }
import ./helpers/scenes { record_path, with_wedding }
import ./helpers/visitor { lost_files, page_at, row_of }

with scenarios, Peers = Service.sample()

test "a new version's number follows the highest, though an earlier version is away" {
  with_wedding(() => {
    expect copy_home().exit_code == 0
    Peers.replace("p0", "second")
    expect copy_home().exit_code == 0
    remove_file("home/pictures/IMG_0.jpg")
    expect copy_home().exit_code == 0
    expect lost_files() == ["pictures/IMG_0.jpg is absent (id p0, an earlier version)"]

    Peers.replace("p0", "third")
    expect copy_home().exit_code == 0 and row_of("p0").path == "pictures/IMG_0 (version 3).jpg"
    write_file("home/pictures/IMG_0.jpg", "picture 0")
    expect copy_home().exit_code == 0 and lost_files().is_empty()
    expect page_at("albums/Wedding.html").current.pictures[0].paths()
      == ["IMG_0", "IMG_0 (version 2)", "IMG_0 (version 3)"].map(stem => "pictures/{stem}.jpg")
  })
}

// The files that an earlier release recorded for a picture, and the name of its next version.
table Numbering | files: List<Text>                                      | next: Str {
  whole         | ["IMG_0.jpg", "IMG_0 (version 2).jpg"]                 | "IMG_0 (version 3).jpg"
  with_a_gap    | ["IMG_0 (version 3).jpg"]                              | "IMG_0 (version 4).jpg"
  repeated      | ["IMG_0 (version 2).jpg", "IMG_0 (version 2) (2).jpg"] | "IMG_0 (version 3).jpg"
  renamed       | ["Rings.jpg", "Vows.jpg"]                              | "IMG_0 (version 3).jpg"
}

test "the numbers carry on from an earlier release's record" {
  with_wedding(() => {
    case = each(Numbering.all)
    for name in case.files { write_file("home/pictures/{name}", name) }
    originals = case.files.map(
      name => json.object().put("size", name.size).put("sha256", hash(name)).finish()
    )
    files = List.filled_by(
      case.files.size,
      at => json.object().put("name", case.files[at]).raw("original", originals[at]).finish(),
    )
    picture = json.object()
      .put("name", "IMG_0.jpg")
      .put("caption", "")
      .raw("original", originals[0])
      .raw_list("files", files)
    write_file(
      record_path,
      json.object().object("pictures", json.object().object("p0", picture)).finish(),
    )

    expect copy_home().exit_code == 0 and row_of("p0").path == "pictures/{case.next}"
    expect page_at("albums/Wedding.html").current.pictures[0].earlier_versions
      == case.files.map(name => "pictures/{name}")
  })
}

test "the numbers carry on after the record is lost, whatever the picture is called" {
  with_wedding(() => {
    stem = each("IMG_0", "Draft (version 7)", "Draft (2)")
    for number in 1..=3 {
      Peers.put_picture("p0", FakePicture { name: "{stem}.jpg", bytes: "take {number}" })
      label = if number == 1 { "" } else { " (version {number})" }
      expect copy_home().exit_code == 0 and row_of("p0").path == "pictures/{stem}{label}.jpg"
      remove_file(record_path)
      expect copy_home().exit_code == 0
    }
  })
}
