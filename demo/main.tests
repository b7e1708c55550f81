import slugs { Change, Checkpoint, Row }
import system { FakeLog, FakeStdout }

test "addresses survive renames, a failed save, a lost race, a new section and a restart" {
  var stdout = FakeStdout.new()
  code = with Console = edit stdout, Log = FakeLog.new() { main() }
  expect code == 0
  expect stdout.out.utf8_lossy() == """
    preview: /cafe-opening-hours
    article 1 is "Café Opening Hours", at /cafe-opening-hours
    article 1 is "Grüße & Hours", at /gruesse-and-hours
    article 2 is "Cafe opening hours!", at /cafe-opening-hours-2
    article 3 is "Admin", at /admin-2
    article 4 can't be called "東京": the title has "東", which has no transliteration
    GET /cafe-opening-hours: redirect to /gruesse-and-hours
    article 5 couldn't be saved, and isn't published
    GET /news: not found
    article 6 lost the race for change 5, at /news
    article 6 is "News", at /news-2
    GET /news: article 5
    GET /news-2: article 6
    checkpoint 6 was kept
    checkpoint 0 wasn't kept: the stored checkpoint is at least as new
    article 7 is "News", at /news-3
    /shop is reserved
    /shop is reserved
    /shop is reserved
    article 8 is "Shop", at /shop-2
    /news can't be reserved: the slug "news" has already been issued
    restarted at revision 8
    article 1 is "Café Opening Hours", at /cafe-opening-hours
    article 9 is "Shop", at /shop-3
    GET /cafe-opening-hours: article 1
    GET /gruesse-and-hours: redirect to /cafe-opening-hours
    GET /admin: not found

    """
}

test "a slow server can't save a number that was thrown away" {
  var db = Database {}, articles = start_up(db, site_rules())
  stale = articles.propose(9, "News").change else panic("the owner is new")
  for id in 1..=2 { _ = save_title(edit articles, edit db, id, "News") }
  db.save_checkpoint(articles.checkpoint())
  expect db.save(stale) fails :number_taken
}

test "a server that falls behind a checkpoint keeps the words that it has reserved" {
  var db = Database {}, busy = start_up(db, site_rules()), idle = start_up(db, site_rules())
  busy.reserve("shop")
  idle.reserve("shop")
  for id in 1..=2 { _ = save_title(edit busy, edit db, id, "News") }
  db.save_checkpoint(busy.checkpoint())
  expect save_title(edit idle, edit db, 3, "Shop") == "shop-2"
}

test "a server has to start again without a word that another has issued meanwhile" {
  var db = Database {}, early = start_up(db, site_rules()), late = start_up(db, site_rules())
  early.reserve("shop")
  expect save_title(edit late, edit db, 1, "Shop") == "shop"
  expect late.reserve("shop") fails AlreadyIssued { slug: "shop" }
  expect refresh(edit early, db) fails ChangeError { number: 1, fault: :bad_slug(:reserved) }
  expect start_up(db, site_rules()).owner_of("shop") == 1
}

test "a late checkpoint loses no address" {
  var db = Database {}, a = start_up(db, site_rules()), b = start_up(db, site_rules())
  _ = save_title(edit a, edit db, 1, "One")
  _ = save_title(edit b, edit db, 2, "Two")
  _ = save_title(edit b, edit db, 3, "Three")
  db.save_checkpoint(b.checkpoint())
  expect db.save_checkpoint(a.checkpoint()) fails :not_newer

  fresh = start_up(db, site_rules())
  expect fresh.revision == 3
  for at, slug in ["one", "two", "three"] { expect fresh.owner_of(slug) == at + 1 }
  expect save_title(edit a, edit db, 4, "Two") == "two-2"
}

fn checkpoint_from_snapshot() -> Checkpoint<ArticleId> {
  rows = [Row<ArticleId> { slug: "news", owner: 1, is_current: true }]
  Registry<ArticleId>.restore(site_rules(), rows).checkpoint()
}

test "an empty checkpoint doesn't replace one that was made from a snapshot" {
  var db = Database {}
  a = start_up(db, site_rules())
  db.save_checkpoint(checkpoint_from_snapshot())
  expect db.save_checkpoint(a.checkpoint()) fails :not_newer
  expect start_up(db, site_rules()).owner_of("news") == 1
}

fn new_server(db: Database) -> Server { Server { articles: start_up(db, site_rules()) } }

test "a server finds what another has published or renamed" {
  var db = Database {}, a = new_server(db), b = new_server(db)
  _ = save_title(edit a.articles, edit db, 1, "One")
  expect respond(edit b, db, "one") == "article 1"

  _ = save_title(edit b.articles, edit db, 1, "Two")
  _ = save_title(edit a.articles, edit db, 1, "One")
  var server = if each(true, false) { a } else { b }
  expect respond(edit server, db, "one") == "article 1"
  expect respond(edit server, db, "two") == "redirect to /one"
  expect respond(edit server, db, "three") == "not found"
}

test "a server finds an address whose change has been thrown away" {
  var db = Database {}, a = new_server(db), b = new_server(db)
  for at, title in ["One", "Two", "Three"] {
    _ = save_title(edit a.articles, edit db, at + 1, title)
  }

  db.save_checkpoint(a.articles.checkpoint())
  expect db.changes.keys() == [3]
  expect respond(edit b, db, "two") == "article 2"
}

test "a server that can't catch up serves what it knows, and neither redirects nor denies" {
  var db = Database {}, a = new_server(db), b = new_server(db)
  for title in ["One", "Two"] { _ = save_title(edit a.articles, edit db, 1, title) }
  a.articles.reserve("shop")
  expect save_title(edit b.articles, edit db, 2, "Shop") == "shop"

  for slug in ["one", "two"] { expect respond(edit a, db, slug) == "article 1" }
  for slug in ["shop", "three"] { expect respond(edit a, db, slug) == "unavailable" }
  expect respond(edit b, db, "one") == "redirect to /two"
  expect respond(edit b, db, "shop") == "article 2"
  expect respond(edit b, db, "three") == "not found"
}

test "a server stays readable while a change can't be read, and catches up once it can" {
  var db = Database {}, a = new_server(db), b = new_server(db)
  _ = save_title(edit a.articles, edit db, 1, "One")
  _ = save_title(edit b.articles, edit db, 1, "Two")

  var damaged = copy db
  damaged.changes[2] = "?"
  expect respond(edit a, damaged, "one") == "article 1"
  expect respond(edit a, damaged, "two") == "unavailable"
  expect respond(edit a, db, "one") == "redirect to /two"
}

test "a server whose rules forbid a saved slug says so once, and stops trying to catch up" {
  var db = Database {}, busy = start_up(db, site_rules())
  var strict = Server { articles: start_up(db, each(Rules.new(3), Rules.new(24, ["shop"]))) }
  for id in 1..=2 { _ = save_title(edit busy, edit db, id, "Shop") }
  if each(true, false) { db.save_checkpoint(busy.checkpoint()) }

  for _ in 0..3 { expect respond(edit strict, db, "shop") == "unavailable" }
  expect Log.line.calls.size == 1
}

test "a server that's ahead of a backup stores and publishes nothing" {
  var db = Database {}, a = start_up(db, site_rules())
  _ = save_title(edit a, edit db, 1, "One")
  backup = db
  _ = save_title(edit a, edit db, 2, "Two")
  db = copy backup

  expect save_title(edit a, edit db, 3, "Three") fails :ahead
  expect save_title(edit a, edit db, 2, "Two") fails :ahead
  expect db.save(Change { number: 3, owner: 3, slug: "three" }) fails :ahead
  expect db.save_checkpoint(a.checkpoint()) fails :ahead
  expect db == backup and a.owner_of("three") is none

  var fresh = start_up(db, site_rules())
  expect fresh.revision == 1
  expect save_title(edit fresh, edit db, 3, "Three") == "three"
  expect db.changes.keys() == [1, 2]
}

test "a server that's ahead of a backup answers visits from what it knows, until it starts again" {
  var db = Database {}, server = new_server(db)
  _ = save_title(edit server.articles, edit db, 1, "One")
  backup = db
  _ = save_title(edit server.articles, edit db, 1, "Two")
  db = copy backup
  expect respond(edit server, db, "two") == "article 1"
  expect respond(edit server, db, "one") == "redirect to /two"

  server = new_server(db)
  expect respond(edit server, db, "one") == "article 1"
  expect respond(edit server, db, "two") == "not found"
}

test "a server whose word another has issued publishes nothing until it starts again" {
  var db = Database {}, a = new_server(db), b = new_server(db)
  a.articles.reserve("shop")
  expect save_title(edit b.articles, edit db, 1, "Shop") == "shop"
  expect respond(edit a, db, "shop") == "unavailable"
  expect (save_title(edit a.articles, edit db, 2, "Two") catch e { "{e}" })
    == "change 1 has a slug that is reserved"
  expect respond(edit b, db, "two") == "not found"

  a = new_server(db)
  expect respond(edit a, db, "shop") == "article 1"
  expect save_title(edit a.articles, edit db, 2, "Two") == "two"
}

test "a server that's ahead says so" {
  var db = Database {}, backup = Database {}, server = new_server(db), stdout = FakeStdout.new()
  _ = save_title(edit server.articles, edit db, 1, "One")
  with Console = edit stdout {
    publish(edit server, edit backup, 2, "Two")
    take_checkpoint(server, edit backup)
  }

  expect stdout.out.utf8_lossy() == """
    article 2 isn't published: the server is ahead of the database, and has to start again
    checkpoint 1 wasn't kept: the server is ahead of the database, and has to start again

    """
}

test "a checkpoint can't lose a slug whose change reused one of its server's numbers" {
  var db = Database {}, stale = start_up(db, site_rules())
  _ = save_title(edit stale, edit db, 1, "One")
  db = Database {}

  var fresh = start_up(db, site_rules())
  _ = save_title(edit fresh, edit db, 2, each("One", "Two"))
  expect db.save_checkpoint(stale.checkpoint()) fails :parted
  expect db.checkpoint is none
}

test "nor can it lose a snapshot's rows, which its server never saw" {
  var db = Database {}, early = start_up(db, site_rules())
  db.save_checkpoint(checkpoint_from_snapshot())
  _ = save_title(edit early, edit db, 2, "Two")
  expect db.save_checkpoint(early.checkpoint()) fails :parted
  expect start_up(db, site_rules()).owner_of("news") == 1
}

test "nor can it lose a slug's first owner, after its server has issued the slug again" {
  var db = Database {}, stale = start_up(db, site_rules())
  _ = save_title(edit stale, edit db, 1, "One")
  db = Database {}

  var fresh = start_up(db, site_rules())
  for title in ["Shop", "One"] { _ = save_title(edit fresh, edit db, 1, title) }
  _ = save_title(edit stale, edit db, 2, "Shop")
  expect db.save_checkpoint(stale.checkpoint()) fails :parted
}

test "a snapshot is too late once a change has been saved" {
  var db = Database {}, early = start_up(db, site_rules())
  _ = save_title(edit early, edit db, 2, "News")
  expect db.save_checkpoint(checkpoint_from_snapshot()) fails :parted
  expect start_up(db, site_rules()).owner_of("news") == 2
}

test "a database that holds just a checkpoint carries on from its revision" {
  var db = Database {
    checkpoint: `{"revision":3,"row_count":1,"rows":[{"slug":"news","owner":1,"is_current":true}]}`,
  }

  var articles = start_up(db, site_rules())
  expect save_title(edit articles, edit db, 2, "News") == "news-2"
  db.save_checkpoint(articles.checkpoint())
  expect db.changes.keys() == [4]
}

// There are few of each, so that generated steps often meet.
type ServerId = Int where 0 <= it <= 2
type Article = Int where 1 <= it <= 2
type Title = one | two | shop

type Step =
  | publish(ServerId, Article, Title)
  | checkpoint(ServerId)
  | restart(ServerId)
  | reserve_shop(ServerId)

// Each address that was made an article's current one, in order.
type History = List<(ArticleId, Text)>

fn current_in(history: [(ArticleId, Text)], id: ArticleId) -> Text? {
  history.last_where(((owner, _)) => owner == id)?.1
}

fn expect_nothing_lost(db: Database, history: History) {
  fresh = start_up(db, site_rules())
  expect fresh.revision == history.size
  for (id, slug) in history {
    expect fresh.owner_of(slug) == id and fresh.slug_of(id) == current_in(history, id)
  }
}

fn expect_kept_if_newer(edit db: Database, checkpoint: Checkpoint<ArticleId>) {
  before = db
  if before.load_checkpoint() is some(stored) and stored.revision >= checkpoint.revision {
    expect db.save_checkpoint(checkpoint) fails :not_newer
    expect db == before
  } else {
    db.save_checkpoint(checkpoint)
    expect db.load_checkpoint() == checkpoint
  }
}

fn can_catch_up(server: Registry<ArticleId>, history: History) -> Bool {
  not history.any(((_, slug)) => server.rules.is_reserved(slug))
}

fn right_response(server: Registry<ArticleId>, history: History, slug: Str) -> Text {
  is_current = can_catch_up(server, history)
  known = history[..if is_current { history.size } else { server.revision }]
  (id, _) = known.first_where(((_, issued)) => issued == slug) else {
    return if is_current { "not found" } else { "unavailable" }
  }

  current = current_in(known, id) else panic("the article has a slug")
  if is_current and current != slug { "redirect to /{current}" } else { "article {id}" }
}

// Each visit is to a copy, so that the server stays behind for the next one.
fn expect_right_responses(server: Registry<ArticleId>, db: Database, history: History) {
  for slug in ["one", "two", "shop", "one-2", "two-2", "shop-2", "shop-3"] {
    var visited = Server { articles: server }
    expect respond(edit visited, db, slug) == right_response(server, history, slug)
  }
}

test "whatever three servers do, each of them and a new one find all that was published" (
  steps: List<Step>,
) {
  var db = Database {}, servers = List.filled(3, start_up(db, site_rules())), history: History = []
  for step in steps {
    match step {
      :publish(at, id, title) if not can_catch_up(servers[at], history) => {
        expect save_title(edit servers[at], edit db, id, title.name) fails _
      }
      :publish(at, id, title) => {
        slug = save_title(edit servers[at], edit db, id, title.name)
        if current_in(history, id) != slug { history.push((id, slug)) }
      }
      :checkpoint(at) => expect_kept_if_newer(edit db, servers[at].checkpoint())
      :restart(at) => servers[at] = start_up(db, site_rules())
      :reserve_shop(at) => if servers[at].owner_of("shop") is none { servers[at].reserve("shop") }
    }

    expect_nothing_lost(db, history)
    for server in servers { expect_right_responses(server, db, history) }
  }
}

// Here servers run on through backups, and save without catching up, so they may be behind or
// ahead, or have changes whose numbers were reused.
type RecklessStep =
  | save(ServerId, Article, Title)
  | checkpoint(ServerId)
  | refresh(ServerId)
  | back_up
  | put_back

fn stored_slugs(db: Database) -> Set<(ArticleId, Text)> {
  var slugs = Set.of(db.changes_after(0).map(change => (change.owner, change.slug)))
  if db.load_checkpoint() is some(stored) {
    slugs.extend(stored.rows.map(row => (row.owner, row.slug)))
  }

  slugs
}

// Returns the revision that the checkpoint and the changes reach without a gap.
fn end_of_history(db: Database) -> Int {
  var revision: Int = db.load_checkpoint()?.revision else 0
  while db.changes.has(revision + 1) { revision += 1 }
  revision
}

test "no save loses a slug or leaves a gap, wherever its server is" (steps: List<RecklessStep>) {
  var db = Database {}, backup = Database {}, servers = List.filled(3, start_up(db, site_rules()))
  for step in steps {
    var before = db
    match step {
      :save(at, id, title) => {
        change = servers[at].propose(id, title.name).change else continue
        db.save(change) catch _ { continue }
        servers[at].apply(change)
      }
      :checkpoint(at) => db.save_checkpoint(servers[at].checkpoint()) catch _ {}
      :refresh(at) => refresh(edit servers[at], db) catch _ {}
      :back_up => backup = db
      :put_back => {
        db = backup
        before = backup
      }
    }

    expect db.changes.all((number, _) => number <= end_of_history(db))
    expect stored_slugs(db).has_all(stored_slugs(before))
  }
}
