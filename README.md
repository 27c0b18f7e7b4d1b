# coatline

A library for a C++ line program. It turns timed readings from the gauges on a coating line into
one graded record for each stretch of foil.
