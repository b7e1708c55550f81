import system { FakeLog, FakeStdout }

test "the site's addresses survive renames and a restart" {
  var stdout = FakeStdout.new()
  code = with Console = edit stdout, Log = FakeLog.new() { main() }
  expect code == 0
  expect stdout.out.utf8_lossy() == """
    article 1 is "Café Opening Hours", at /cafe-opening-hours
    article 1 is "Grüße & Hours", at /gruesse-and-hours
    article 2 is "Cafe opening hours!", at /cafe-opening-hours-2
    article 3 is "Admin", at /admin-2
    article 4 can't be called "東京": the title has "東", which has no transliteration
    GET /cafe-opening-hours: redirect to /gruesse-and-hours
    article 1 is "Café Opening Hours", at /cafe-opening-hours
    GET /cafe-opening-hours: article 1
    GET /gruesse-and-hours: redirect to /cafe-opening-hours
    GET /admin: not found

    """
}
