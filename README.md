# The Invented Parish Registers

A genealogy game, served as a JSON API. Players order records from a generated archive, and sort out
generations of people who share the same few names.
