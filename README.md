# Bus stop consolidation

An HTTP service on Postgres, where transit planners merge and remove bus stops.
