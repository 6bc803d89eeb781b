# Simulator Hours That Transfer

An HTTP service on Postgres that measures how much aircraft time each simulator exercise saves.
SPEC.md describes it, and NOTES.md lists its rules.
