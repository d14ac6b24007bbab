// Who has joined and left a list, and the marks which say that a new card is an earlier worker's.
