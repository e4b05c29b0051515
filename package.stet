stet 55 sha384:26ddffcae810c9e652173bd82c143449b901fbec22662ef3d37be99e9c436ea6b13803723d2f2c6d0cbd96cded67af8a

// All that this program may access. If its code needs more, stet check says what to add.
limits src/main.stet
  may listen on ($HOST or 127.0.0.1):($PORT or 8080)
  may connect to $DATABASE_URL

  // One file says which rows a statement can reach. Plain SQL can reach any.
  only src/access may use server/tables
  nobody may use db.unchecked

  // Entries are added in one place, and reversed only with a record of the approval.
  only src/movements may use src/access.movements_to_add
  only src/corrections may use src/movements.book_correction
  only src/resizes may use src/movements.book_resize
  only src/write_offs may use src/movements.book_write_off, src/movements.reverse_write_off
  only src/cancellations may use src/movements.cancel
