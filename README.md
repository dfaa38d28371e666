# rowdiff

Finds the rows that differ between a live table and its copy in a warehouse. See SPEC.md.
