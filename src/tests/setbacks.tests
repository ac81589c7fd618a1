// How a download copes with servers that are busy, failing or down.
import json
import tasks
import server/scenarios {
  Behavior, Peers, checkpoint, peer_address, set_peer_behavior, start_command, wait, write_file,
}
import ./helpers/fake_service { Lockout, Quirk, Quota, Rush, Service, hash }
import ./helpers/runs { copy_home, with_service }
import ./helpers/scenes { has_large, large_bytes, large_size, sample_pictures, with_large_picture }
import ./helpers/visitor { caption_rows, files_in, read_report, saved_pictures, text_of }

with scenarios, Peers = Service.sample()

// ## Setbacks

test "a link that stops working early is replaced, and the file is resumed" {
  with_large_picture(() => {
    (run, _) = tasks.all(
      () => copy_home(),
      () => {
        wait(10s)
        Peers.revoke_links(checkpoint().at)
      },
    )
    expect run.exit_code == 0 and has_large("large.tif", "v1")
    expect Peers.expired_uses == 1 and Peers.bytes_sent == large_size
  })
}

test "a transfer that keeps breaking is resumed for as long as it gets further" {
  with_large_picture(() => {
    Peers.set_quirk("large", :cut_after(10_000))
    expect copy_home().exit_code == 0 and has_large("large.tif", "v1")
    expect Peers.bytes_sent == large_size
  })
}

test "a transfer that never gets further is given up" {
  with_service(() => {
    Peers.set_quirk("cat", each(Quirk.cut_after(0), :ignores_ranges_and_cuts))
    run = copy_home()
    expect run.exit_code == 1
      and text_of("report.txt").contains("cat.jpg (id cat): the file server failed")
  })
}

test "a part that was damaged on the disk is downloaded again" {
  with_service(() => {
    write_file("home/.portfolio/parts/{hash("a cat")}", each("??", "?????", "a cat and more"))
    expect copy_home().exit_code == 0 and saved_pictures() == sample_pictures
  })
}

test "a whole part that an earlier run left isn't downloaded again" {
  with_large_picture(() => {
    write_file("home/.portfolio/parts/{hash(large_bytes("v1"))}", large_bytes("v1"))
    expect copy_home().exit_code == 0 and has_large("large.tif", "v1") and Peers.bytes_sent == 0
  })
}

test "a busy file server is left alone for as long as it asks" {
  with_service(() => {
    busy = Behavior { response: :status(429), headers: [("retry-after", "120")] }
    set_peer_behavior("files", busy)
    since = checkpoint()
    (run, _) = tasks.all(
      () => copy_home(),
      () => {
        wait(119s)
        expect since.outgoing_calls("GET /cat").size == 1
        set_peer_behavior("files", Behavior {})
      },
    )
    expect run.exit_code == 0 and Peers.expired_uses == 0
  })
}

test "a catalog that's busy once, with an unusual status, doesn't end the run" {
  with_service(() => {
    Peers.set_rush(Rush { kind: "library", calls: 1, status: 529 })
    expect copy_home().exit_code == 0
  })
}

test "giving up on one picture doesn't cut a server's rest short" {
  with_service(() => {
    Peers.set_rush(Rush { kind: each("files", "links"), calls: 6, retry_after: 400 })
    expect start_command("home").wait_for_exit(2h) == 1 and Peers.early_calls == 0
  })
}

test "any call that finds a server busy is tried again" {
  with_service(() => {
    kind = each("library", "albums", "links", "files")
    Peers.set_rush(Rush { kind, calls: 2, status: each(429, 500, 501, 503, 507, 529, 599) })
    expect copy_home().exit_code == 0 and saved_pictures() == sample_pictures
  })
}

test "however long a server is busy, no call comes before its Retry-After has passed" {
  with_service(() => {
    Peers.set_rush(Rush {
      kind: each("albums", "links", "files"),
      calls: each(2, 7),
      after: each(0, 1),
      status: each(429, 500, 503),
      retry_after: each(45, 600),
    })

    _ = start_command("home").wait_for_exit(2h)
    expect Peers.early_calls == 0
  })
}

test "an outage stops the run, and pictures that always fail don't hold up the next" {
  with_service(() => {
    Peers.fill(count: 7, size: 2)
    for index in 0..5 { Peers.set_quirk("p{index}", :status(503)) }
    expect copy_home().exit_code == 1 and saved_pictures().is_empty()
    expect copy_home().exit_code == 1 and saved_pictures() == ["p5.jpg: p5", "p6.jpg: p6"]
  })
}

test "outages that aren't in a row don't stop the run" {
  with_service(() => {
    Peers.fill(count: 12, size: 3)
    for index in 0..12 by 2 { Peers.set_quirk("p{index}", :status(503)) }
    expect copy_home().exit_code == 1 and saved_pictures().size == 6
  })
}

test "a file server that asks for a day's rest gets ten minutes" {
  with_service(() => {
    busy = Behavior { response: :status(429), headers: [("retry-after", "86400")] }
    set_peer_behavior("files", busy)
    run = start_command("home")
    wait(5s)
    set_peer_behavior("files", Behavior {})
    wait(9m)
    expect Peers.file_requests.is_empty()
    expect run.wait_for_exit(3m) == 0
  })
}

test "a large file that a run gave up on is resumed by the next" {
  with_large_picture(() => {
    (run, _) = tasks.all(
      () => copy_home(),
      () => {
        wait(30s)
        Peers.set_quirk("large", :status(503))
      },
    )
    expect run.exit_code == 1 and 0 < Peers.bytes_sent < large_size

    Peers.set_quirk("large", :usual)
    expect copy_home().exit_code == 0 and has_large("large.tif", "v1")
    expect Peers.bytes_sent == large_size
  })
}

// ## A catalog that works, but not every time

fn copy_patiently() -> Int? { start_command("home").wait_for_exit(3h) }

test "a catalog that limits the calls in a minute is waited for" {
  with_service(() => {
    Peers.fill_albums(120)
    Peers.set_quota(each(Quota { listings: 100 }, Quota { links: 20 }))
    expect copy_patiently() == 0 and files_in("pictures").size == 120
  })
}

test "a catalog that fails every second call lists every album" {
  with_service(() => {
    Peers.fill_albums(120)
    Peers.plan_hiccups(List.filled_by(400, at => if at % 2 == 1 { 503 } else { none }))
    expect copy_patiently() == 0 and files_in("pictures").size == 120
  })
}

test "links that can't be read only hold back their own pictures" {
  with_service(() => {
    Peers.fill(count: 30, size: 3)
    for index in 3..8 {
      Peers.set_quirk("p{index}", :offered_as(`{"kind": "original"}`))
    }

    expect copy_home().exit_code == 1 and files_in("pictures").size == 25
    expect read_report().sections["Missing pictures:"]
      == List.filled_by(5, at => "p{at + 3}.jpg (id p{at + 3}): its link can't be read")
  })
}

// What one call meets before it's answered: 429s, and up to four other failures among them.
type Limits = Int where 0 <= it <= 8
type Failures = List<(Limits, Busy)> where it.size <= 4
type Busy = Int where 500 <= it <= 599

test "whatever each call has had to overcome, every picture comes home in one run" (
  calls: [(Failures, Limits); 8],
) {
  with_service(() => {
    var hiccups = List<Int?>()
    for (failures, last_limits) in calls {
      for (limits, status) in failures {
        hiccups.grow_by(limits, 429)
        hiccups.push(status)
      }

      hiccups.grow_by(last_limits, 429)
      hiccups.push(none)
    }

    Peers.plan_hiccups(hiccups)
    expect copy_patiently() == 0 and saved_pictures() == sample_pictures
  })
}

// The first eight calls list the library, and the rest are for links.
test "whichever call meets the 429s, the catalog is down just when they've lasted two minutes" {
  with_service(() => {
    Peers.fill_albums(3)
    for number in 3..12 { Peers.upload(number, "a2") }
    (after, lasts) = (each(0..11), each(20s, 119s, 24h))
    Peers.set_lockout(Lockout { after, lasts })
    exit_code = copy_patiently()
    refusals = Peers.lockout?.refusals else panic("there's no lockout")
    expect 1 < refusals.size < 30
    for at in 1..refusals.size { expect refusals[at] - refusals[at - 1] >= 500ms }
    if lasts < 2m {
      expect exit_code == 0 and files_in("pictures").size == 12
    } else {
      expect exit_code == if after < 8 { 3 } else { 1 }
      expect 2m <= refusals[refusals.size - 1] - refusals[0] < 2m + 15s
    }
  })
}

test "links that had to be waited for aren't taken to be that old" {
  with_service(() => {
    Peers.fill(count: 6, size: 2)
    Peers.set_lockout(Lockout { after: 4, lasts: 1m })
    expect copy_patiently() == 0 and Peers.batches == [1, 5]
  })
}

// Each is put in place of a good link, or of one of its fields.
const unreadable_parts: List<Text> = ["null", "7", "[]", "\{\}", `"?"`, "\"a\tb\"", `"\r\n"`, "\{"]

test "however a link is unreadable, and however many are, every other picture comes home" {
  with_service(() => {
    Peers.fill(count: 12, size: 3)
    (field, part) = (each("", "kind", "url", "etag", "original"), each(unreadable_parts))
    (first, end) = each((0, 7), (2, 9), (11, 12))
    for index in first..end {
      original = json.object().put("size", 3).put("sha256", hash("p{index}".pad_end(3))).finish()
      fields = [
        ("kind", `"original"`),
        ("url", json.quote("{peer_address("files")}/unknown?expires=0")),
        ("etag", `"v1"`),
        ("original", original),
      ].map(((name, value)) => "\"{name}\": {if name == field { part } else { value }}")
      offer = if field.is_empty() { part } else { "\{{fields.join(", ")}\}" }
      Peers.set_quirk("p{index}", :offered_as(offer))
    }

    expect copy_patiently() == 1
    expect caption_rows().map(row => row.path is none)
      == List.filled_by(12, index => first <= index < end)
  })
}
