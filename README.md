# Remote Division Ballots

An HTTP service on Postgres for a chamber that votes partly in person and partly online. NOTES.md
has the rules that it keeps.
