# The Warden's Last Look

A practice walk for volunteer fire wardens, in a full-screen terminal.
