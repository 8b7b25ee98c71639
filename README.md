# Not Dry Enough Yet

A pottery studio's queue, as an HTTP service. SPEC.md describes it.
