/* Terms wrap, so that no column is pushed out of sight. */
.terms { white-space: normal; }
