# Bench space forecast service

An HTTP service on Postgres, where greenhouse growers reserve bench space for crops that spread as they grow. SPEC.md describes it, and NOTES.md lists its rules.
