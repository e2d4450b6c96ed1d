# Fair Shelves All Month

An HTTP service on Postgres that sets a church pantry's per-household limits from its stock and likely donations.
