# Church Book Date Resolver

A UDP server that turns the feast days in old Swedish parish books into calendar dates.
