// Tells the story of a publishing site that gives its articles addresses. The steps that a real
// site should copy are in server.stet.
import slugs { AlreadyIssued, Refusal, Rules }
import ./server { Server }
import ./staged { StagedDatabase }
import ./storage { ArticleId, SaveError }

pub fn site_rules(reserved: [Str] = ["admin", "new", "search"]) -> Rules {
  Rules.new(max_length: 24, reserved: reserved, transliterations: [
    ("ß", "ss"),
    ("ü", "ue"),
    ("&", " and "),
  ])
}

fn publish(edit server: Server, edit db: StagedDatabase, id: ArticleId, title: Str) {
  slug = server.save_title(edit db, id, title) catch e {
    return match e {
      Refusal(refusal) => Console.print("article {id} can't be called \"{title}\": {refusal}")
      SaveError(:unavailable) =>
        Console.print("article {id} couldn't be saved, and isn't published")
      SaveError(reason) => Console.print("article {id} isn't published: {reason}")
      else => fail e
    }
  }

  Console.print("article {id} is \"{title}\", at /{slug}")
}

fn take_checkpoint(server: Server, edit db: StagedDatabase) {
  revision = server.articles.revision
  server.save_checkpoint(edit db) catch SaveError(e) {
    return Console.print("checkpoint {revision} wasn't kept: {e}")
  }

  Console.print("checkpoint {revision} was kept")
}

fn add_section(edit server: Server, db: StagedDatabase, word: Str) {
  server.reserve(db, word) catch AlreadyIssued(e) {
    return Console.print("/{word} can't be reserved: {e}")
  }

  Console.print("/{word} is reserved")
}

fn visit(edit server: Server, db: StagedDatabase, slug: Str) {
  Console.print("GET /{slug}: {server.respond(db, slug)}")
}

fn main() {
  var db = StagedDatabase {}
  rules = site_rules()
  var first = Server.start(db, rules)
  var second = Server.start(db, rules)
  var idle = Server.start(db, rules)
  Console.print("preview: /{first.articles.propose(1, "Café Opening Hours").slug}")
  publish(edit first, edit db, 1, "Café Opening Hours")
  publish(edit first, edit db, 1, "Grüße & Hours")
  publish(edit first, edit db, 2, "Cafe opening hours!")
  publish(edit first, edit db, 3, "Admin")
  publish(edit first, edit db, 4, "東京")
  visit(edit first, db, "cafe-opening-hours")

  // A failed save.
  db.is_down = true
  publish(edit first, edit db, 5, "News")
  visit(edit first, db, "news")
  db.is_down = false

  // A lost race: the first server's change arrives just before the second's.
  db.rival = first.articles.propose(5, "News").change
  publish(edit second, edit db, 6, "News")
  visit(edit second, db, "news")
  visit(edit first, db, "news-2")

  // A checkpoint, and then a server that has missed the changes that it replaced.
  take_checkpoint(second, edit db)
  take_checkpoint(idle, edit db)
  publish(edit idle, edit db, 7, "News")

  // A new section, which each server has to reserve, and one that's too late.
  add_section(edit first, db, "shop")
  add_section(edit second, db, "shop")
  add_section(edit idle, db, "shop")
  publish(edit second, edit db, 8, "Shop")
  add_section(edit first, db, "news")

  // A restart, from the checkpoint and the changes since. Neither has the new word, so it has
  // joined the site's list.
  first = Server.start(db, site_rules(["admin", "new", "search", "shop"]))
  Console.print("restarted at revision {first.articles.revision}")
  publish(edit first, edit db, 1, "Café Opening Hours")
  publish(edit first, edit db, 9, "Shop")
  for slug in ["cafe-opening-hours", "gruesse-and-hours", "admin"] { visit(edit first, db, slug) }
}
