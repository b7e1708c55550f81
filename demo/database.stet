// Stands in for the database that a site's servers share.
import json
import slugs { Change, Checkpoint }

pub type ArticleId = Int
pub type SaveError = unavailable | number_taken | not_newer

pub SaveError is Shown {
  fn text(self) -> Text {
    match self {
      :unavailable => "the database is unavailable"
      :number_taken => "another change has taken that number"
      :not_newer => "the stored checkpoint is at least as new"
    }
  }
}

pub data Database {
  checkpoint: Text? = none,
  // Each change's JSON, by its number, and in that order.
  changes: Map<Int, Text> = Map(),
  // The demo sets these to make the next save fail, or lose to another server's.
  is_down: Bool = false,
  rival: Change<ArticleId>? = none,
}

pub fn Database.save(edit self, change: Change<ArticleId>) fails SaveError {
  if @is_down { fail :unavailable }
  if @rival.take() is some(rival) { @changes[rival.number] = json.encode(rival) }

  // A unique key isn't enough, since a slow server could reuse a number that was thrown away.
  if @changes.any((number, _) => number >= change.number) { fail :number_taken }
  @changes[change.number] = json.encode(change)
}

// Every visit asks this, so it starts from the newest change and doesn't search the older ones.
pub fn Database.changes_after(self, revision: Int) -> List<Change<ArticleId>> {
  var newer = List<Change<ArticleId>>()
  for at in reverse 0..@changes.size {
    if @changes.key_at(at) <= revision { break }
    newer.push(json.decode<Change<ArticleId>>(@changes.value_at(at)))
  }

  newer.reverse()
  newer
}

// The checkpoint's own change is kept, which shows `save` and the other servers how far it got.
pub fn Database.save_checkpoint(edit self, checkpoint: Checkpoint<ArticleId>) {
  // The stored one may be the only record of the changes before it, or of a snapshot's rows.
  if @load_checkpoint() is some(stored) and checkpoint.revision <= stored.revision {
    fail SaveError.not_newer
  }

  @checkpoint = json.encode(checkpoint)
  @changes.retain((number, _) => number >= checkpoint.revision)
}

pub fn Database.load_checkpoint(self) -> Checkpoint<ArticleId>? {
  json.decode<Checkpoint<ArticleId>>(try @checkpoint)
}
