// Asks for download links just before they're needed, and holds the latest batch of them.
import tasks
import ./catalog { Batch, Catalog, Id, Link, Offer }
import ./original { Original }
import ./pace { Meter }
import ./problem { Problem }

// A picture that's waiting to be downloaded.
pub data Wanted { id: Id, size: Size }

// A link's age is counted from before it was asked for, so it's never older than it seems, and the
// servers' clocks don't matter.
data Held { batch: Batch, asked_at: MonotonicTime }

pub type Links { catalog: Catalog, held: Held? = none }

pub fn Links.new(catalog: Catalog) -> Links { Links { catalog } }

// A link to the first picture in `queue`. If that takes a new batch, it also has links to as many
// of the next pictures as there should be time for.
pub fn Links.first_of(edit self, queue: [Wanted], meter: Meter) -> Link {
  id = queue[0].id
  if not @has_fresh(id) { @renew(queue, meter) }

  raw = @held?.batch.links.get(id) else fail Problem.no_link
  offer = raw.decode<Offer>() catch _ { fail Problem.unreadable_link }
  match offer {
    :original(link) => link
    :preview => fail Problem.preview_only
    :gone => fail Problem.gone
  }
}

// Whether a link that was fetched for the picture has named this version.
pub spec fn was_linked(id: Id, version: Original) -> Bool {
  any Links.first_of(_, queue, _) returned link {
    queue.size > 0 and queue[0].id == id and link.original == version
  }
}

// Call this if a link didn't work, so that the next one is new.
pub fn Links.discard(edit self) {
  if edit @held is some(held) { held.batch.links.clear() }
}

// How long the latest links last.
pub fn Links.lifetime(self) -> Duration {
  Duration.from_seconds(@held?.batch.lifetime_seconds else 0)
}

fn Links.has_fresh(self, id: Id) -> Bool {
  held = @held else return false
  held.batch.links.has(id) and pace.is_fresh(Clock.monotonic() - held.asked_at, @lifetime())
}

fn Links.renew(edit self, queue: [Wanted], meter: Meter) {
  claim if fails { fails Problem(:catalog_down(_, _) | :unreadable_link) }

  // Until the catalog has stated its terms, it's asked for one link.
  allowed = queue.first_items(@held?.batch.max_batch else 1)
  count = pace.batch_size(allowed.map(wanted => wanted.size), meter.batch_bytes(@lifetime()))

  batch = @ask_for(allowed[..count]) catch problem {
    // Another picture may be what the catalog can't handle, or its terms may have changed.
    @held = none
    if count == 1 { fail problem }
    _ = tasks.sleep(problem.rest())
    return @renew(queue, meter)
  }

  @held = Held { batch, asked_at: @catalog.asked_at }
}

fn Links.ask_for(edit self, pictures: [Wanted]) -> Batch {
  batch = @catalog.links(pictures.map(wanted => wanted.id)) catch e {
    fail Problem.catalog_down(e.operator_message(), catalog.rest_after(e))
  }

  batch else fail Problem.unreadable_link
}
