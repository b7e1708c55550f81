// What the tests of the server and the database share.
import ./database { Database }
import ./main { site_rules }
import ./server { Server }

pub fn new_server(db: Database) -> Server { Server.start(db, site_rules()) }
