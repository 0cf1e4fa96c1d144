# orderxor

A Stet package that follows an order's branching background tasks in one checksum word, and notices
when they've all finished, whatever order their reports arrive in.
