# Meeting at the Gong

A cooperative card game inspired by gamelan, served over TCP a line at a time.
