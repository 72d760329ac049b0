// The names that each route takes in its query.
