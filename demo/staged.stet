// Stages the story's failed save and lost race. A real site needs none of this.
import slugs { Change, Checkpoint }
import ./database { Database }
import ./storage { ArticleId, SaveError, Storage }

pub data StagedDatabase {
  real: Database = Database {},
  // Makes each save of a change fail.
  is_down: Bool = false,
  // Another server's change, which arrives just before the next one.
  rival: Change<ArticleId>? = none,
}

pub StagedDatabase is Storage {
  fn save(edit self, change: Change<ArticleId>) {
    if @is_down { fail SaveError.unavailable }
    if @rival.take() is some(rival) and rival.number == @revision() + 1 { @real.save(rival) }
    @real.save(change) catch SaveError.number_taken {
      Change { number, owner, slug, .. } = change
      Console.print("article {owner} lost the race for change {number}, at /{slug}")
      fail SaveError.number_taken
    }
  }

  fn revision(self) -> Int { @real.revision() }

  fn changes_after(self, revision: Int) -> List<Change<ArticleId>> { @real.changes_after(revision) }

  fn load_checkpoint(self) -> Checkpoint<ArticleId>? { @real.load_checkpoint() }

  fn save_checkpoint(edit self, checkpoint: Checkpoint<ArticleId>) {
    @real.save_checkpoint(checkpoint)
  }
}
