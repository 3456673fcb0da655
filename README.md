# lineage

Reads a mailbox of electronic filing notices, and rebuilds the history of each consolidated group of
court cases.
