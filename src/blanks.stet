// Deals with the processes that a look finds with no command line.
