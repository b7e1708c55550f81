import slugs { AlreadyIssued, Change, Checkpoint }
import ./database { Database }
import ./helpers { new_server }

// ## Answering visits

test "a server finds what another has published or renamed" {
  var db = Database {}, a = new_server(db), b = new_server(db)
  _ = a.save_title(edit db, 1, "One")
  expect b.respond(db, "one") == "article 1"

  _ = b.save_title(edit db, 1, "Two")
  _ = a.save_title(edit db, 1, "One")
  var server = if each(true, false) { a } else { b }
  expect server.respond(db, "one") == "article 1"
  expect server.respond(db, "two") == "redirect to /one"
  expect server.respond(db, "three") == "not found"
}

test "a server finds an address whose change has been thrown away" {
  var db = Database {}, a = new_server(db), b = new_server(db)
  for at, title in ["One", "Two", "Three"] { _ = a.save_title(edit db, at + 1, title) }

  a.save_checkpoint(edit db)
  expect db.changes.keys() == [3]
  expect b.respond(db, "two") == "article 2"
}

test "a server that can't catch up serves what it knows, and neither redirects nor denies" {
  var db = Database {}, a = new_server(db), b = new_server(db)
  for title in ["One", "Two"] { _ = a.save_title(edit db, 1, title) }
  a.articles.reserve("shop")
  expect b.save_title(edit db, 2, "Shop") == "shop"

  for slug in ["one", "two"] { expect a.respond(db, slug) == "article 1" }
  for slug in ["shop", "three"] { expect a.respond(db, slug) == "unavailable" }
  expect b.respond(db, "one") == "redirect to /two"
  expect b.respond(db, "shop") == "article 2"
  expect b.respond(db, "three") == "not found"
}

test "a server stays readable while a change can't be read, and catches up once it can" {
  var db = Database {}, a = new_server(db), b = new_server(db)
  _ = a.save_title(edit db, 1, "One")
  _ = b.save_title(edit db, 1, "Two")

  var damaged = copy db
  damaged.changes[2] = "?"
  expect a.respond(damaged, "one") == "article 1"
  expect a.respond(damaged, "two") == "unavailable"
  expect a.respond(db, "one") == "redirect to /two"
}

test "a server whose rules forbid a saved slug says so once, and stops trying to catch up" {
  var db = Database {}, busy = new_server(db)
  var strict = Server.start(db, each(Rules.new(3), Rules.new(24, ["shop"])))
  for id in 1..=2 { _ = busy.save_title(edit db, id, "Shop") }
  if each(true, false) { busy.save_checkpoint(edit db) }

  for _ in 0..3 { expect strict.respond(db, "shop") == "unavailable" }
  expect Log.line.calls.size == 1
}

// ## Reserving a word

test "a server that falls behind a checkpoint keeps the words that it has reserved" {
  var db = Database {}, busy = new_server(db), idle = new_server(db)
  busy.articles.reserve("shop")
  idle.articles.reserve("shop")
  for id in 1..=2 { _ = busy.save_title(edit db, id, "News") }
  busy.save_checkpoint(edit db)
  expect idle.save_title(edit db, 3, "Shop") == "shop-2"
}

test "a server has to start again without a word that another has issued meanwhile" {
  var db = Database {}, early = new_server(db), late = new_server(db)
  early.articles.reserve("shop")
  expect late.save_title(edit db, 1, "Shop") == "shop"
  expect late.articles.reserve("shop") fails AlreadyIssued { slug: "shop" }
  expect early.refresh(db) fails ChangeError { number: 1, fault: :bad_slug(:reserved) }
  expect new_server(db).articles.owner_of("shop") == 1
}

test "a server whose word another has issued publishes nothing until it starts again" {
  var db = Database {}, a = new_server(db), b = new_server(db)
  a.articles.reserve("shop")
  expect b.save_title(edit db, 1, "Shop") == "shop"
  expect a.respond(db, "shop") == "unavailable"
  expect (a.save_title(edit db, 2, "Two") catch e { "{e}" })
    == "change 1 has a slug that is reserved"
  expect b.respond(db, "two") == "not found"

  a = new_server(db)
  expect a.respond(db, "shop") == "article 1"
  expect a.save_title(edit db, 2, "Two") == "two"
}

// ## After a backup is put back

test "a server that's ahead of a backup stores and publishes nothing" {
  var db = Database {}, a = new_server(db)
  _ = a.save_title(edit db, 1, "One")
  backup = db
  _ = a.save_title(edit db, 2, "Two")
  db = copy backup

  expect a.save_title(edit db, 3, "Three") fails :ahead
  expect a.save_title(edit db, 2, "Two") fails :ahead
  expect db.save(Change { number: 3, owner: 3, slug: "three" }) fails :ahead
  expect a.save_checkpoint(edit db) fails :ahead
  expect db == backup and a.articles.owner_of("three") is none

  var fresh = new_server(db)
  expect fresh.articles.revision == 1
  expect fresh.save_title(edit db, 3, "Three") == "three"
  expect db.changes.keys() == [1, 2]
}

test "a server that's ahead of a backup answers visits from what it knows, until it starts again" {
  var db = Database {}, server = new_server(db)
  _ = server.save_title(edit db, 1, "One")
  backup = db
  _ = server.save_title(edit db, 1, "Two")
  db = copy backup
  expect server.respond(db, "two") == "article 1"
  expect server.respond(db, "one") == "redirect to /two"

  server = new_server(db)
  expect server.respond(db, "one") == "article 1"
  expect server.respond(db, "two") == "not found"
}

// ## Three servers that take generated steps

// There are few of each, so that generated steps often meet.
type ServerId = Int where 0 <= it <= 2
type Article = Int where 1 <= it <= 2
type Title = one | two | shop

type Step =
  | publish(ServerId, Article, Title)
  | checkpoint(ServerId)
  | restart(ServerId)
  | reserve_shop(ServerId)

// Each address that was made an article's current one, in order.
type History = List<(ArticleId, Text)>

fn current_in(history: [(ArticleId, Text)], id: ArticleId) -> Text? {
  history.last_where(((owner, _)) => owner == id)?.1
}

fn expect_nothing_lost(db: Database, history: History) {
  fresh = new_server(db)
  expect fresh.articles.revision == history.size
  for (id, slug) in history {
    expect fresh.articles.owner_of(slug) == id
      and fresh.articles.slug_of(id) == current_in(history, id)
  }
}

fn expect_kept_if_newer(edit db: Database, checkpoint: Checkpoint<ArticleId>) {
  before = db
  if before.load_checkpoint() is some(stored) and stored.revision >= checkpoint.revision {
    expect db.save_checkpoint(checkpoint) fails :not_newer
    expect db == before
  } else {
    db.save_checkpoint(checkpoint)
    expect db.load_checkpoint() == checkpoint
  }
}

fn can_catch_up(server: Server, history: History) -> Bool {
  not history.any(((_, slug)) => server.articles.rules.is_reserved(slug))
}

fn right_response(server: Server, history: History, slug: Str) -> Text {
  is_current = can_catch_up(server, history)
  known = history[..if is_current { history.size } else { server.articles.revision }]
  (id, _) = known.first_where(((_, issued)) => issued == slug) else {
    return if is_current { "not found" } else { "unavailable" }
  }

  current = current_in(known, id) else panic("the article has a slug")
  if is_current and current != slug { "redirect to /{current}" } else { "article {id}" }
}

// Each visit is to a copy, so that the server stays behind for the next one.
fn expect_right_responses(server: Server, db: Database, history: History) {
  for slug in ["one", "two", "shop", "one-2", "two-2", "shop-2", "shop-3"] {
    var visited = copy server
    expect visited.respond(db, slug) == right_response(server, history, slug)
  }
}

test "whatever three servers do, each of them and a new one find all that was published" (
  steps: List<Step>,
) {
  var db = Database {}, servers = List.filled(3, new_server(db)), history: History = []
  for step in steps {
    match step {
      :publish(at, id, title) if not can_catch_up(servers[at], history) => {
        expect servers[at].save_title(edit db, id, title.name) fails _
      }
      :publish(at, id, title) => {
        slug = servers[at].save_title(edit db, id, title.name)
        if current_in(history, id) != slug { history.push((id, slug)) }
      }
      :checkpoint(at) => expect_kept_if_newer(edit db, servers[at].articles.checkpoint())
      :restart(at) => servers[at] = new_server(db)
      :reserve_shop(at) => if servers[at].articles.owner_of("shop") is none {
        servers[at].articles.reserve("shop")
      }
    }

    expect_nothing_lost(db, history)
    for server in servers { expect_right_responses(server, db, history) }
  }
}

// ## Three servers that take reckless steps

// Here servers run on through backups, and save without catching up, so they may be behind or
// ahead, or have changes whose numbers were reused.
type RecklessStep =
  | save(ServerId, Article, Title)
  | checkpoint(ServerId)
  | refresh(ServerId)
  | back_up
  | put_back

fn stored_slugs(db: Database) -> Set<(ArticleId, Text)> {
  var slugs = Set.of(db.changes_after(0).map(change => (change.owner, change.slug)))
  if db.load_checkpoint() is some(stored) {
    slugs.extend(stored.rows.map(row => (row.owner, row.slug)))
  }

  slugs
}

// Returns the revision that the checkpoint and the changes reach without a gap.
fn end_of_history(db: Database) -> Int {
  var revision: Int = db.load_checkpoint()?.revision else 0
  while db.changes.has(revision + 1) { revision += 1 }
  revision
}

test "no save loses a slug or leaves a gap, wherever its server is" (steps: List<RecklessStep>) {
  var db = Database {}, backup = Database {}, servers = List.filled(3, new_server(db))
  for step in steps {
    var before = db
    match step {
      :save(at, id, title) => {
        change = servers[at].articles.propose(id, title.name).change else continue
        db.save(change) catch _ { continue }
        servers[at].articles.apply(change)
      }
      :checkpoint(at) => servers[at].save_checkpoint(edit db) catch _ {}
      :refresh(at) => servers[at].refresh(db) catch _ {}
      :back_up => backup = db
      :put_back => {
        db = backup
        before = backup
      }
    }

    expect db.changes.all((number, _) => number <= end_of_history(db))
    expect stored_slugs(db).has_all(stored_slugs(before))
  }
}
