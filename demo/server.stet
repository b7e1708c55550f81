// The steps that each of a site's servers takes. This is the file to copy.
import slugs { ChangeError, Registry, RestoreError, Rules }
import ./storage { ArticleId, SaveError, Storage }

pub type Server {
  pub readonly articles: Registry<ArticleId>,
  // Its rules forbid a saved slug, which only a restart can mend. Trying again would have it read
  // the whole checkpoint for each visit.
  is_stuck: Bool = false,
}

pub fn Server.start(db: any Storage, take rules: Rules) -> Server {
  Server { articles: load_articles(db, rules) }
}

// Returns the article's slug, once it's safe to publish. If the save fails, the registry hasn't
// moved on, so there's nothing to undo.
pub fn Server.save_title(edit self, edit db: any Storage, id: ArticleId, title: Str) -> Text {
  loop {
    @refresh(db)

    // Even a title that needs no change could have a slug that the database no longer holds.
    if @articles.revision > db.revision() { fail SaveError.ahead }
    proposal = @articles.propose(id, title)
    change = proposal.change else return proposal.slug

    // If another server has won the race for this number, catch up and propose again.
    db.save(change) catch SaveError.number_taken { continue }
    @articles.apply(change)
    return proposal.slug
  }
}

// Answers a visit to an address.
pub fn Server.respond(edit self, db: any Storage, slug: Str) -> Text {
  // A slug's owner never changes, but a redirect or a "not found" can go out of date.
  is_up_to_date = @try_refresh(db)
  match @articles.resolve(slug) {
    some(target) if target.is_redirect and is_up_to_date => "redirect to /{target.current}"
    some(target) => "article {target.owner}"
    none if is_up_to_date => "not found"
    none => "unavailable"
  }
}

// It catches up first, since another server may have issued the word.
pub fn Server.reserve(edit self, db: any Storage, word: Str) {
  @refresh(db)
  @articles.reserve(word)
}

// Lets the database throw away the changes before this server's revision.
pub fn Server.save_checkpoint(self, edit db: any Storage) {
  db.save_checkpoint(@articles.checkpoint())
}

// A gap means that this server is so far behind that it needs the checkpoint. It keeps its own
// rules, which have the words that were reserved since it started.
fn Server.refresh(edit self, db: any Storage) {
  changes = db.changes_after(@articles.revision)
  @articles.catch_up(changes) catch ChangeError { fault: :missing, .. } {
    @articles = load_articles(db, copy @articles.rules)
  }
}

// Returns whether the server now has everything that was saved.
fn Server.try_refresh(edit self, db: any Storage) -> Bool {
  if @is_stuck { return false }
  @refresh(db) catch e {
    Log.line("can't catch up: {e}")
    @is_stuck = e is ChangeError { fault: :bad_slug(:reserved | :too_long), .. }
      or e is RestoreError { defect: :reserved | :too_long, .. }
    return false
  }

  true
}

// If the newest changes had been lost, nothing here could notice.
fn load_articles(db: any Storage, take rules: Rules) -> Registry<ArticleId> {
  var articles = match db.load_checkpoint() {
    some(checkpoint) => Registry<ArticleId>.restore_checkpoint(rules, checkpoint)
    none => Registry<ArticleId>.new(rules)
  }

  articles.catch_up(db.changes_after(articles.revision))
  articles
}
