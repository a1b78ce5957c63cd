stet 55 sha384:26ddffcae810c9e652173bd82c143449b901fbec22662ef3d37be99e9c436ea6b13803723d2f2c6d0cbd96cded67af8a

// All that this program may access. If its code needs more, stet check says what to add.
limits src/main.stet
  may listen on ($HOST or 127.0.0.1):($PORT or 8080)
  may connect to $DATABASE_URL

  // One file says which rows a statement can reach. Plain SQL can reach any (stet doc POSTGRES).
  only src/access may use server/tables
  only src/logbook may use src/access.editable_entries
  only src/fleet may use src/access.whole_fleet, src/access.fleet_hours
  nobody may use db.unchecked

  // Self-readings serve plans alone.
  only src/self_readings may use src/access.editable_self_reading
  only src/usage may use src/access.visible_self_readings
  only src/plan may use src/usage.load

  // A serializable write that takes seconds is run again whenever any other machine is written to.
  nobody may use db.all_serializable, db.serializable
