# Live Folder Sizes

A disk usage watcher for Linux. SPEC.md says what it's for, and NOTES.md has its rules.
