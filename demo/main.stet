// A program that uses the package: a publishing site that gives its articles addresses.
import slugs { AlreadyIssued, ChangeError, Refusal, Registry, RestoreError, Rules }
import ./database { ArticleId, Database, SaveError }

fn site_rules(reserved: [Str] = ["admin", "new", "search"]) -> Rules {
  Rules.new(max_length: 24, reserved: reserved, transliterations: [
    ("ß", "ss"),
    ("ü", "ue"),
    ("&", " and "),
  ])
}

// If the newest changes had been lost, nothing here could notice.
fn start_up(db: Database, take rules: Rules) -> Registry<ArticleId> {
  var articles = match db.load_checkpoint() {
    some(checkpoint) => Registry<ArticleId>.restore_checkpoint(rules, checkpoint)
    none => Registry<ArticleId>.new(rules)
  }

  articles.catch_up(db.changes_after(articles.revision))
  articles
}

// A gap means that this server is so far behind that it needs the checkpoint. It keeps its own
// rules, which have the words that were reserved since it started.
fn refresh(edit articles: Registry<ArticleId>, db: Database) {
  articles.catch_up(db.changes_after(articles.revision)) catch ChangeError { fault: :missing, .. } {
    articles = start_up(db, copy articles.rules)
  }
}

// Returns the article's slug, once it's safe to publish. If the save fails, the registry hasn't
// moved on, so there's nothing to undo.
fn save_title(
  edit articles: Registry<ArticleId>,
  edit db: Database,
  id: ArticleId,
  title: Str,
) -> Text {
  loop {
    refresh(edit articles, db)

    // Even a title that needs no change could have a slug that the database no longer holds.
    if articles.revision > db.revision() { fail SaveError.ahead }
    proposal = articles.propose(id, title)
    change = proposal.change else return proposal.slug
    db.save(change) catch SaveError.number_taken {
      Console.print("article {id} lost the race for change {change.number}, at /{change.slug}")
      continue
    }

    articles.apply(change)
    return proposal.slug
  }
}

// `is_stuck` says that its rules forbid a saved slug, which only a restart can mend. Trying again
// would have it read the whole checkpoint for each visit.
data Server { articles: Registry<ArticleId>, is_stuck: Bool = false }

// Returns whether the server now has everything that was saved.
fn try_refresh(edit server: Server, db: Database) -> Bool {
  if server.is_stuck { return false }
  refresh(edit server.articles, db) catch e {
    Log.line("can't catch up: {e}")
    server.is_stuck = e is ChangeError { fault: :bad_slug(:reserved | :too_long), .. }
      or e is RestoreError { defect: :reserved | :too_long, .. }
    return false
  }

  true
}

fn respond(edit server: Server, db: Database, slug: Str) -> Text {
  // A slug's owner never changes, but a redirect or a "not found" can go out of date.
  is_up_to_date = try_refresh(edit server, db)
  match server.articles.resolve(slug) {
    some(target) if target.is_redirect and is_up_to_date => "redirect to /{target.current}"
    some(target) => "article {target.owner}"
    none if is_up_to_date => "not found"
    none => "unavailable"
  }
}

fn publish(edit server: Server, edit db: Database, id: ArticleId, title: Str) {
  slug = save_title(edit server.articles, edit db, id, title) catch e {
    return match e {
      Refusal(refusal) => Console.print("article {id} can't be called \"{title}\": {refusal}")
      SaveError(:unavailable) =>
        Console.print("article {id} couldn't be saved, and isn't published")
      SaveError(reason) => Console.print("article {id} isn't published: {reason}")
      else => fail e
    }
  }

  Console.print("article {id} is \"{title}\", at /{slug}")
}

fn take_checkpoint(server: Server, edit db: Database) {
  checkpoint = server.articles.checkpoint()
  db.save_checkpoint(checkpoint) catch SaveError(e) {
    return Console.print("checkpoint {checkpoint.revision} wasn't kept: {e}")
  }

  Console.print("checkpoint {checkpoint.revision} was kept")
}

// It catches up first, since another server may have issued the word.
fn add_section(edit server: Server, db: Database, word: Str) {
  refresh(edit server.articles, db)
  server.articles.reserve(word) catch AlreadyIssued(e) {
    return Console.print("/{word} can't be reserved: {e}")
  }

  Console.print("/{word} is reserved")
}

fn visit(edit server: Server, db: Database, slug: Str) {
  Console.print("GET /{slug}: {respond(edit server, db, slug)}")
}

fn main() {
  var db = Database {}
  rules = site_rules()
  var first = Server { articles: start_up(db, rules) }
  var second = Server { articles: start_up(db, rules) }
  var idle = Server { articles: start_up(db, rules) }
  Console.print("preview: /{first.articles.propose(1, "Café Opening Hours").slug}")
  publish(edit first, edit db, 1, "Café Opening Hours")
  publish(edit first, edit db, 1, "Grüße & Hours")
  publish(edit first, edit db, 2, "Cafe opening hours!")
  publish(edit first, edit db, 3, "Admin")
  publish(edit first, edit db, 4, "東京")
  visit(edit first, db, "cafe-opening-hours")

  // A failed save.
  db.is_down = true
  publish(edit first, edit db, 5, "News")
  visit(edit first, db, "news")
  db.is_down = false

  // A lost race: the first server's change arrives just before the second's.
  db.rival = first.articles.propose(5, "News").change
  publish(edit second, edit db, 6, "News")
  visit(edit second, db, "news")
  visit(edit first, db, "news-2")

  // A checkpoint, and then a server that has missed the changes that it replaced.
  take_checkpoint(second, edit db)
  take_checkpoint(idle, edit db)
  publish(edit idle, edit db, 7, "News")

  // A new section, which each server has to reserve, and one that's too late.
  add_section(edit first, db, "shop")
  add_section(edit second, db, "shop")
  add_section(edit idle, db, "shop")
  publish(edit second, edit db, 8, "Shop")
  add_section(edit first, db, "news")

  // A restart, from the checkpoint and the changes since. Neither has the new word, so it has
  // joined the site's list.
  first = Server { articles: start_up(db, site_rules(["admin", "new", "search", "shop"])) }
  Console.print("restarted at revision {first.articles.revision}")
  publish(edit first, edit db, 1, "Café Opening Hours")
  publish(edit first, edit db, 9, "Shop")
  for slug in ["cafe-opening-hours", "gruesse-and-hours", "admin"] { visit(edit first, db, slug) }
}
