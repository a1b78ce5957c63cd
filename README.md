# Machine Part Survival Tables

An HTTP service on Postgres that estimates how many operating hours machine parts last. SPEC.md describes it.
