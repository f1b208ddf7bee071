This is the first edition, so nothing has been reclassified.
