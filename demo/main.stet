// A program that uses the package: a publishing site that gives its articles addresses.
import slugs { ChangeError, Refusal, Registry, Rules }
import ./database { ArticleId, Database, SaveError }

fn site_rules() -> Rules {
  Rules.new(max_length: 24, reserved: ["admin", "new", "search"], transliterations: [
    ("ß", "ss"),
    ("ü", "ue"),
    ("&", " and "),
  ])
}

// If the newest changes had been lost, nothing here could notice.
fn start_up(db: Database) -> Registry<ArticleId> {
  var articles = match db.load_checkpoint() {
    some(checkpoint) => Registry<ArticleId>.restore_checkpoint(site_rules(), checkpoint)
    none => Registry<ArticleId>.new(site_rules())
  }

  articles.catch_up(db.changes_after(articles.revision))
  articles
}

// Returns the article's slug, once it's safe to publish. If the save fails, the registry hasn't
// moved on, so there's nothing to undo.
fn save_title(
  edit articles: Registry<ArticleId>,
  edit db: Database,
  id: ArticleId,
  title: Str,
) -> Text {
  loop {
    // A gap means that this server is so far behind that it needs the checkpoint.
    newer = db.changes_after(articles.revision)
    articles.catch_up(newer) catch ChangeError { fault: :missing, .. } { articles = start_up(db) }

    proposal = articles.propose(id, title)
    change = proposal.change else return proposal.slug
    db.save(change) catch :number_taken {
      Console.print("article {id} lost the race for change {change.number}, at /{change.slug}")
      continue
    }

    articles.apply(change)
    return proposal.slug
  }
}

fn publish(edit articles: Registry<ArticleId>, edit db: Database, id: ArticleId, title: Str) {
  slug = save_title(edit articles, edit db, id, title) catch e {
    return match e {
      Refusal(refusal) => Console.print("article {id} can't be called \"{title}\": {refusal}")
      SaveError(_) => Console.print("article {id} couldn't be saved, and isn't published")
      else => fail e
    }
  }

  Console.print("article {id} is \"{title}\", at /{slug}")
}

fn visit(articles: Registry<ArticleId>, slug: Str) {
  response = match articles.resolve(slug) {
    some(target) if target.is_redirect => "redirect to /{target.current}"
    some(target) => "article {target.owner}"
    none => "not found"
  }

  Console.print("GET /{slug}: {response}")
}

fn main() {
  var db = Database {}
  var first = start_up(db), second = start_up(db), idle = start_up(db)
  Console.print("preview: /{first.propose(1, "Café Opening Hours").slug}")
  publish(edit first, edit db, 1, "Café Opening Hours")
  publish(edit first, edit db, 1, "Grüße & Hours")
  publish(edit first, edit db, 2, "Cafe opening hours!")
  publish(edit first, edit db, 3, "Admin")
  publish(edit first, edit db, 4, "東京")
  visit(first, "cafe-opening-hours")

  // A failed save.
  db.is_down = true
  publish(edit first, edit db, 5, "News")
  visit(first, "news")
  db.is_down = false

  // A lost race: the first server's change arrives just before the second's.
  db.rival = first.propose(5, "News").change
  publish(edit second, edit db, 6, "News")
  visit(second, "news")

  // A checkpoint, and then a server that has missed the changes that it replaced.
  db.save_checkpoint(second.checkpoint())
  publish(edit idle, edit db, 7, "News")

  // A restart, from the checkpoint and the change since.
  first = start_up(db)
  Console.print("restarted at revision {first.revision}")
  publish(edit first, edit db, 1, "Café Opening Hours")
  for slug in ["cafe-opening-hours", "gruesse-and-hours", "admin"] { visit(first, slug) }
}
