# Domain Record Move Planner

An HTTP service that stages a server move across customers' domain records, and says when the old machines can be retired.
