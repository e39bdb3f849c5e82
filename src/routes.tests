import system

// slow/full_turnout.sh checks that the route is really given this.
expect config().memory < closing_memory < system.no_limit
