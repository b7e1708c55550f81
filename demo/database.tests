import slugs { Registry, Row }
import ./helpers { new_server }
import ./main { site_rules }

// ## Saving a change

test "a slow server can't save a number that was thrown away" {
  var db = Database {}, server = new_server(db)
  stale = server.articles.propose(9, "News").change else panic("the owner is new")
  for id in 1..=2 { _ = server.save_title(edit db, id, "News") }
  server.save_checkpoint(edit db)
  expect db.save(stale) fails :number_taken
}

test "a database that holds just a checkpoint carries on from its revision" {
  var db = Database {
    checkpoint: `{"revision":3,"row_count":1,"rows":[{"slug":"news","owner":1,"is_current":true}]}`,
  }

  var server = new_server(db)
  expect server.save_title(edit db, 2, "News") == "news-2"
  server.save_checkpoint(edit db)
  expect db.changes.keys() == [4]
}

// ## Saving a checkpoint

test "a late checkpoint loses no address" {
  var db = Database {}, a = new_server(db), b = new_server(db)
  _ = a.save_title(edit db, 1, "One")
  _ = b.save_title(edit db, 2, "Two")
  _ = b.save_title(edit db, 3, "Three")
  b.save_checkpoint(edit db)
  expect a.save_checkpoint(edit db) fails :not_newer

  fresh = new_server(db)
  expect fresh.articles.revision == 3
  for at, slug in ["one", "two", "three"] { expect fresh.articles.owner_of(slug) == at + 1 }
  expect a.save_title(edit db, 4, "Two") == "two-2"
}

test "a checkpoint can't lose a slug whose change reused one of its server's numbers" {
  var db = Database {}, stale = new_server(db)
  _ = stale.save_title(edit db, 1, "One")
  db = Database {}

  var fresh = new_server(db)
  _ = fresh.save_title(edit db, 2, each("One", "Two"))
  expect stale.save_checkpoint(edit db) fails :parted
  expect db.checkpoint is none
}

test "a checkpoint can't lose a slug's first owner, after its server has issued the slug again" {
  var db = Database {}, stale = new_server(db)
  _ = stale.save_title(edit db, 1, "One")
  db = Database {}

  var fresh = new_server(db)
  for title in ["Shop", "One"] { _ = fresh.save_title(edit db, 1, title) }
  _ = stale.save_title(edit db, 2, "Shop")
  expect stale.save_checkpoint(edit db) fails :parted
}

// ## Moving over from a snapshot

fn checkpoint_from_snapshot() -> Checkpoint<ArticleId> {
  rows = [Row<ArticleId> { slug: "news", owner: 1, is_current: true }]
  Registry<ArticleId>.restore(site_rules(), rows).checkpoint()
}

test "an empty checkpoint doesn't replace one that was made from a snapshot" {
  var db = Database {}
  a = new_server(db)
  db.save_checkpoint(checkpoint_from_snapshot())
  expect a.save_checkpoint(edit db) fails :not_newer
  expect new_server(db).articles.owner_of("news") == 1
}

test "a checkpoint can't lose a snapshot's rows, which its server never saw" {
  var db = Database {}, early = new_server(db)
  db.save_checkpoint(checkpoint_from_snapshot())
  _ = early.save_title(edit db, 2, "Two")
  expect early.save_checkpoint(edit db) fails :parted
  expect new_server(db).articles.owner_of("news") == 1
}

test "a snapshot is too late once a change has been saved" {
  var db = Database {}, early = new_server(db)
  _ = early.save_title(edit db, 2, "News")
  expect db.save_checkpoint(checkpoint_from_snapshot()) fails :parted
  expect new_server(db).articles.owner_of("news") == 2
}
