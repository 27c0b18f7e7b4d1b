// Turns timed readings from the gauges on a coating line into one record for each stretch of foil.
