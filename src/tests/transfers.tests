// How pictures get from the servers to pictures/, when the servers are working.
import tasks
import server/scenarios {
  PeerResponse, Peers, checkpoint, count_writes_containing, last_as_reply, set_peer, start_command,
  wait, write_file,
}
import ./helpers/fake_service { FakePicture, Quirk, Service, Transfer }
import ./helpers/runs { copy_home, with_service }
import ./helpers/scenes { has_large, large_bytes, large_size, sample_pictures, with_large_picture }
import ./helpers/visitor { files_in, saved_pictures, text_of }

with scenarios, Peers = Service.sample()

// ## Downloading

test "a picture in several albums is downloaded once, and not again" {
  with_service(() => {
    since = checkpoint()
    for _ in 0..2 {
      expect copy_home().exit_code == 0
      expect saved_pictures() == sample_pictures
      expect since.outgoing_calls("GET /puffin").size == 1
      expect Peers.bytes_sent == 36
    }
  })
}

test "clashing names overwrite neither each other nor her own file" {
  with_service(() => {
    write_file("home/pictures/cat.jpg", "her own")
    Peers.put_picture("puffin", FakePicture { name: "CAT.jpg", bytes: "a puffin" })
    Peers.put_picture("geyser", FakePicture { name: "../cat.jpg", bytes: "a geyser" })
    Peers.put_picture("aurora", FakePicture { name: "cat.jpg", bytes: "" })
    expect copy_home().exit_code == 0
    expect saved_pictures() == [
      "CAT (3).jpg: a puffin",
      "_cat.jpg: a geyser",
      "cat (2).jpg: a cat",
      "cat (4).jpg: ",
      "cat.jpg: her own",
    ]
  })
}

test "a file that she adds during the run isn't overwritten" {
  with_service(() => {
    set_peer("files", :slow(2s))
    _ = tasks.all(
      () => copy_home(),
      () => {
        wait(1s)
        write_file("home/pictures/cat.jpg", "hers")
      },
    )
    expect saved_pictures().has("cat.jpg: hers") and saved_pictures().has("cat (2).jpg: a cat")
  })
}

table Trouble  | quirk: Quirk                               | reason: Str {
  preview      | :preview_only                              | "only offers a reduced preview"
  smaller      | :sends("cat")                              | "sent something else"
  larger       | :sends("a larger cat")                     | "sent something else"
  short_stream | :sends_with_no_length("cat")               | "its response was cut short"
  long_stream  | :sends_with_no_length("a larger cat")      | "sent something else"
  damaged      | :sends("a cow")                            | "sent something else"
  gone         | :gone                                      | "removed from the service"
  no_link      | :no_link                                   | "issued no link"
  elsewhere    | :linked_to("http://elsewhere.example/cat") | "doesn't lead to FILES_URL"
  other_etag   | :other_etag                                | "has a different version"
  wrong_piece  | :wrong_piece                               | "sent the wrong piece"
  not_found    | :status(404)                               | "refused its link, with status 404"
  server_error | :status(500)                               | "the file server failed"
}

test "nothing but the original is saved, and the next run tries again" {
  with_service(() => {
    trouble = each(Trouble.all)
    Peers.set_quirk("cat", trouble.quirk)
    run = copy_home()
    expect run.exit_code == 1 and text_of("report.txt").contains(trouble.reason)
    expect saved_pictures() == sample_pictures.filter(file => not file.starts_with("cat"))

    Peers.set_quirk("cat", :usual)
    expect copy_home().exit_code == 0 and saved_pictures() == sample_pictures
  })
}

// ## Batches of links

// Links last a minute, and at most five are issued at a time.
table Line | bytes_per_second: Int | batches: List<Int> {
  fast     | 1000                  | [1, 5, 4]
  middling | 110                   | [1, 3, 3, 3]
  slow     | 40                    | [1, 1, 1, 1, 1, 1, 1, 1, 1, 1]
}

test "batches are sized from the speed, so that no link expires or goes unused" {
  with_service(() => {
    line = each(Line.all)
    Peers.fill(count: 10, size: 1000)
    Peers.set_speed(line.bytes_per_second)
    expect copy_home().exit_code == 0
    expect Peers.batches == line.batches and Peers.expired_uses == 0
  })
}

test "when the line slows down, links are renewed before they expire" {
  with_service(() => {
    Peers.fill(count: 10, size: 1000)
    Peers.set_speed(500)
    (run, _) = tasks.all(
      () => copy_home(),
      () => {
        wait(3s)
        Peers.set_speed(40)
      },
    )
    expect run.exit_code == 0 and Peers.expired_uses == 0
    expect Peers.batches.starts_with([1, 5]) and Peers.batches.last() == 1
  })
}

test "a picture that makes its batch fail doesn't take the others with it" {
  with_service(() => {
    Peers.set_quirk("geyser", :fails_batch)
    expect copy_home().exit_code == 1
    expect saved_pictures() == sample_pictures.filter(file => not file.starts_with("geyser"))
  })
}

// ## Large files

test "a link is renewed midway through a large file" {
  with_large_picture(() => {
    expect copy_home().exit_code == 0 and has_large("large.tif", "v1")
    expect Peers.batches == [1, 1] and Peers.expired_uses == 0
    expect Peers.bytes_sent == large_size
  })
}

test "a run that's killed is resumed by the next" {
  with_large_picture(() => {
    first = start_command("home")
    wait(50s)
    first.signal(:kill)
    expect saved_pictures().is_empty()

    since = checkpoint()
    expect copy_home().exit_code == 0 and has_large("large.tif", "v1")
    expect last_as_reply(since.outgoing_calls("GET /large")[..1])
      .header("range")
      .starts_with("bytes=131072-")
  })
}

test "a file server that stops honoring ranges still finishes the file" {
  with_large_picture(() => {
    (run, _) = tasks.all(
      () => copy_home(),
      () => {
        wait(10s)
        Peers.set_quirk("large", :ignores_ranges)
        Peers.set_speed(100_000)
      },
    )
    expect run.exit_code == 0 and has_large("large.tif", "v1")
    expect Peers.bytes_sent == 65_536 + large_size
  })
}

test "a large file is finished even if every third response is the whole file, and is cut off" {
  with_large_picture(() => {
    whole = Transfer { ignores_range: true, cut_after: 10_000 }
    Peers.plan_transfers(List.filled_by(60, at => if at % 3 == 2 { whole } else { Transfer {} }))
    expect copy_home().exit_code == 0 and has_large("large.tif", "v1")
  })
}

type Offset = Int where 0 <= it <= large_size
type Mishaps = List<(Bool, Offset)> where it.size <= 5  // After six, it's left for the next run.

test "however the responses are cut off, no byte that has arrived is asked for again" (
  mishaps: Mishaps,
) {
  with_large_picture(() => {
    Peers.set_speed(100_000)
    Peers.plan_transfers(mishaps.map(((ignores_range, size)) => Transfer {
      ignores_range,
      cut_after: size,
    }))

    expect copy_home().exit_code == 0 and has_large("large.tif", "v1")
    expect Peers.range_starts.is_sorted()
  })
}

// ## Replaced originals

test "a replaced original is saved beside the earlier one" {
  with_service(() => {
    expect copy_home().exit_code == 0
    Peers.replace("cat", "a CAT")
    expect copy_home().exit_code == 0
    expect text_of("pictures/cat.jpg") == "a cat"
    expect text_of("pictures/cat (version 2).jpg") == "a CAT"

    Peers.replace("cat", "a cat")
    expect copy_home().stdout.contains("Downloaded 0")
  })
}

test "an original that's replaced during its download starts again as the new version" {
  with_large_picture(() => {
    // At 50 s it's the renewed link that shows the change, and otherwise it's the ETag.
    delay = each(1s, 30s, 50s, 70s)
    (run, _) = tasks.all(
      () => copy_home(),
      () => {
        wait(delay)
        Peers.replace("large", large_bytes("v2"))
      },
    )
    expect run.exit_code == 0 and has_large("large.tif", "v2")
    expect files_in("pictures") == ["large.tif"] and files_in(".portfolio/parts").is_empty()
  })
}

test "an original that keeps being replaced is reported, and left for the next run" {
  with_service(() => {
    Peers.set_quirk("cat", :replaced_before_each_request)
    expect copy_home().exit_code == 1
    expect text_of("report.txt").contains("(id cat): it was replaced while it was being downloaded")
    expect saved_pictures() == sample_pictures.filter(file => not file.starts_with("cat"))

    Peers.put_picture("cat", FakePicture { name: "cat.jpg", bytes: "a cat" })
    expect copy_home().exit_code == 0 and saved_pictures() == sample_pictures
  })
}

test "a part of an earlier version isn't resumed by the next run" {
  with_large_picture(() => {
    first = start_command("home")
    wait(50s)
    first.signal(:kill)
    Peers.replace("large", large_bytes("v2"))

    sent = Peers.bytes_sent
    expect copy_home().exit_code == 0 and has_large("large.tif", "v2")
    expect Peers.bytes_sent - sent == large_size and files_in(".portfolio/parts").is_empty()
  })
}

test "pieces aren't joined into a picture even if the file server hides the change" {
  with_large_picture(() => {
    (run, _) = tasks.all(
      () => copy_home(),
      () => {
        wait(30s)
        Peers.set_quirk("large", :sends(large_bytes("v2")))
      },
    )
    expect run.exit_code == 1 and saved_pictures().is_empty()
  })
}

// ## Secrets

test "the token and the links only go to their own servers, even when calls fail" {
  with_service(() => {
    since = checkpoint()
    set_peer("files", each(PeerResponse.status(403), :drop, :stall))
    expect copy_home().exit_code == 1
    expect since.places_reached("test-token") == [:peer("catalog")]
    expect since.places_reached("expires=") == [:peer("files")]
    expect count_writes_containing("test-token") == 0 and count_writes_containing("expires=") == 0
  })
}
