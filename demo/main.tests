import system { FakeLog, FakeStdout }

test "the site's addresses survive renames, a failed save, a lost race and a restart" {
  var stdout = FakeStdout.new()
  code = with Console = edit stdout, Log = FakeLog.new() { main() }
  expect code == 0
  expect stdout.out.utf8_lossy() == """
    preview: /cafe-opening-hours
    article 1 is "Café Opening Hours", at /cafe-opening-hours
    article 1 is "Grüße & Hours", at /gruesse-and-hours
    article 2 is "Cafe opening hours!", at /cafe-opening-hours-2
    article 3 is "Admin", at /admin-2
    article 4 can't be called "東京": the title has "東", which has no transliteration
    GET /cafe-opening-hours: redirect to /gruesse-and-hours
    article 5 couldn't be saved, and isn't published
    GET /news: not found
    article 6 lost the race for change 5, at /news
    article 6 is "News", at /news-2
    GET /news: article 5
    article 7 is "News", at /news-3
    restarted at revision 7
    article 1 is "Café Opening Hours", at /cafe-opening-hours
    GET /cafe-opening-hours: article 1
    GET /gruesse-and-hours: redirect to /cafe-opening-hours
    GET /admin: not found

    """
}

test "a slow server can't save a number that was thrown away" {
  var db = Database {}, articles = start_up(db)
  stale = articles.propose(9, "News").change else panic("the owner is new")
  for id in 1..=2 { _ = save_title(edit articles, edit db, id, "News") }
  db.save_checkpoint(articles.checkpoint())
  expect db.save(stale) fails :number_taken
}
