# deferred

A Stet package that validates records in rounds, and hands its caller batched questions about outside data.
