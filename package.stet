stet 55 sha384:26ddffcae810c9e652173bd82c143449b901fbec22662ef3d37be99e9c436ea6b13803723d2f2c6d0cbd96cded67af8a

// All that this program may access.
limits src/main.stet
  may listen on ($HOST or 127.0.0.1):($PORT or 8080)
  may connect to $DATABASE_URL

  // One file says which rows a statement can reach. Plain SQL can reach any.
  only src/access may use server/tables
  nobody may use db.unchecked

  // Clients only come in through the callers in src/access, where their writes are counted.
  only src/access may use http.SignedIn.admit, http.MaybeStaff.admit, http.IfSignedIn.admit

  // Only a separation, a dispute, a decision, a move or a correction changes two files at once.
  only src/separation may use src/access.all_filings
  only src/moves may use src/access.PreparerInBothOwnFiles.items_to_move
  only src/corrections may use src/access.PreparerInFileAndJoint.items_to_correct
