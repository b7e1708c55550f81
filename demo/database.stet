// A database in memory. A real one has to make the same checks before it saves.
import json
import slugs { Change, Checkpoint }
import ./storage { ArticleId, SaveError, Storage }

pub data Database {
  checkpoint: Text? = none,
  // Each change's JSON, by its number, and in that order.
  changes: Map<Int, Text> = Map(),
}

pub Database is Storage {
  // The newest change is never thrown away.
  fn revision(self) -> Int {
    if @changes.is_empty() { return @load_checkpoint()?.revision else 0 }
    @changes.key_at(@changes.size - 1)
  }

  // Every visit asks this, so it starts from the newest change and doesn't search the older ones.
  fn changes_after(self, revision: Int) -> List<Change<ArticleId>> {
    var newer = List<Change<ArticleId>>()
    for at in reverse 0..@changes.size {
      if @changes.key_at(at) <= revision { break }
      newer.push(json.decode<Change<ArticleId>>(@changes.value_at(at)))
    }

    newer.reverse()
    newer
  }

  fn load_checkpoint(self) -> Checkpoint<ArticleId>? {
    json.decode<Checkpoint<ArticleId>>(try @checkpoint)
  }

  // A unique key isn't enough, since a slow server could reuse a number that was thrown away, and
  // one that's ahead of a backup would leave a gap.
  fn save(edit self, change: Change<ArticleId>) {
    next = @revision() + 1
    if change.number < next { fail SaveError.number_taken }
    if change.number > next { fail SaveError.ahead }
    @changes[change.number] = json.encode(change)
  }

  // The checkpoint's own change is kept, which shows `save` and the other servers how far it got.
  fn save_checkpoint(edit self, checkpoint: Checkpoint<ArticleId>) {
    if checkpoint.revision > @revision() { fail SaveError.ahead }

    // An empty database takes any rows, which is how a site moves over from a snapshot.
    is_empty = @checkpoint is none and @changes.is_empty()
    if not is_empty { @check_replacement(checkpoint) }

    @checkpoint = json.encode(checkpoint)
    @changes.retain((number, _) => number >= checkpoint.revision)
  }
}

// Fails unless a checkpoint can stand for the stored one and the changes up to its own revision,
// which may be the only record of their slugs.
fn Database.check_replacement(self, checkpoint: Checkpoint<ArticleId>) {
  var saved = Set<(Text, ArticleId)>()
  if @load_checkpoint() is some(stored) {
    if checkpoint.revision <= stored.revision { fail SaveError.not_newer }
    saved = slugs_and_owners(stored)
  }

  // The revision alone doesn't show this, since numbers are reused after a backup is put back.
  for change in @changes_after(0) {
    if change.number <= checkpoint.revision { saved.add((change.slug, change.owner)) }
  }

  if slugs_and_owners(checkpoint) != saved { fail SaveError.parted }
}

fn slugs_and_owners(checkpoint: Checkpoint<ArticleId>) -> Set<(Text, ArticleId)> {
  Set.of(checkpoint.rows.map(row => (row.slug, row.owner)))
}
