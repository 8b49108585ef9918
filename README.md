# Illustration Fees and Rights

An HTTP service on Postgres that bills an illustrator's pictures by stage, and tells clients which
uses they have paid for.
