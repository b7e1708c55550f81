import system { FakeLog, FakeStdout }

test "addresses survive renames, a failed save, a lost race, a new section and a restart" {
  var stdout = FakeStdout.new()
  code = with Console = edit stdout, Log = FakeLog.new() { main() }
  expect code == 0
  expect stdout.out.utf8_lossy() == """
    preview: /cafe-opening-hours
    article 1 is "Café Opening Hours", at /cafe-opening-hours
    article 1 is "Grüße & Hours", at /gruesse-and-hours
    article 2 is "Cafe opening hours!", at /cafe-opening-hours-2
    article 3 is "Admin", at /admin-2
    article 4 can't be called "東京": the title has "東", which has no transliteration
    GET /cafe-opening-hours: redirect to /gruesse-and-hours
    article 5 couldn't be saved, and isn't published
    GET /news: not found
    article 6 lost the race for change 5, at /news
    article 6 is "News", at /news-2
    GET /news: article 5
    GET /news-2: article 6
    checkpoint 6 was kept
    checkpoint 0 wasn't kept: the stored checkpoint is at least as new
    article 7 is "News", at /news-3
    /shop is reserved
    /shop is reserved
    /shop is reserved
    article 8 is "Shop", at /shop-2
    /news can't be reserved: the slug "news" has already been issued
    restarted at revision 8
    article 1 is "Café Opening Hours", at /cafe-opening-hours
    article 9 is "Shop", at /shop-3
    GET /cafe-opening-hours: article 1
    GET /gruesse-and-hours: redirect to /cafe-opening-hours
    GET /admin: not found

    """
}

test "a server that's ahead of the database says so" {
  var db = StagedDatabase {}, backup = StagedDatabase {}, stdout = FakeStdout.new()
  var server = Server.start(db, site_rules())
  _ = server.save_title(edit db, 1, "One")
  with Console = edit stdout {
    publish(edit server, edit backup, 2, "Two")
    take_checkpoint(server, edit backup)
  }

  expect stdout.out.utf8_lossy() == """
    article 2 isn't published: the server is ahead of the database, and has to start again
    checkpoint 1 wasn't kept: the server is ahead of the database, and has to start again

    """
}
