// What a site's servers need from the database that they share.
import json
import slugs { Change, Checkpoint }

pub type ArticleId = Int
pub type SaveError = unavailable | number_taken | not_newer | ahead | parted

pub SaveError is Shown {
  fn text(self) -> Text {
    match self {
      :unavailable => "the database is unavailable"
      :number_taken => "another change has taken that number"
      :not_newer => "the stored checkpoint is at least as new"
      :ahead => "the server is ahead of the database, and has to start again"
      :parted => "the checkpoint's slugs aren't those that were saved up to its revision"
    }
  }
}

// Each save has to check and write in one transaction, and changes nothing if it's refused.
// database.stet has the checks. Where this lists json.Error, list what your database fails with.
pub trait Storage {
  // How far the saved history goes.
  revision(self) -> Int fails json.Error
  changes_after(self, revision: Int) -> List<Change<ArticleId>> fails json.Error
  load_checkpoint(self) -> Checkpoint<ArticleId>? fails json.Error
  save(edit self, change: Change<ArticleId>) fails SaveError | json.Error
  save_checkpoint(edit self, checkpoint: Checkpoint<ArticleId>) fails SaveError | json.Error
}
